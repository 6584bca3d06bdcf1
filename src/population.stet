// The pen as the measured fish describe it, and its mean weight.
import math
import ./confidence
import ./curve { Curve }
import ./noise
import ./rig { Rig }
import ./survey { Fish }
import ./visibility { Visibility }
import ./warning { Warning }

// A measured fish, and the share of the pen that it stands for. The shares add up to 1.
pub data Member { length_m: F64, share: F64 }

// `scale_margin` is the calibration's 95% margin on the logarithm of every length.
pub data Population {
  members: List<Member>,
  curve: Curve,
  scale_margin: F64 = 0.0,
  warnings: Set<Warning> = Set(),
} where members.size >= 2

// The independent 95% margins on the logarithm of the mean weight. So 0.02 is about 2%.
pub data Margins { sampling: F64, curve: F64, calibration: F64 }

pub fn Margins.total(self) -> F64 { @sampling.hypot(@curve).hypot(@calibration) }

pub fn Population.new(rig: Rig, fish: [Fish], curve: Curve) -> Population {
  require fish.size >= 2

  // so that the rows' order can't matter
  by_length = fish.sorted_by(one => (one.length_m, one.tiebreak()))
  visibility = Visibility(rig, by_length)
  total = math.sum_of(by_length, one => visibility.weighting(one.length_m))
  members = by_length.map(one => Member {
    length_m: one.length_m,
    share: visibility.weighting(one.length_m) / total,
  })

  longest_m = max(by_length[fish.size - 1].length_m, curve.longest_m)
  var warnings = Set<Warning>()
  if not visibility.can_correct(longest_m) { warnings.add(:view_too_small) }
  if noise.is_too_much(by_length) { warnings.add(:unsteady_marks) }
  Population { members, curve, scale_margin: (rig.scale_error_percent / 100.0).log1p(), warnings }
}

// The same pen, with every weight multiplied.
pub fn Population.grown_by(self, factor: F64) -> Population {
  Population {
    ..self,
    curve: Curve { ..@curve, center_log_kg: @curve.center_log_kg + factor.ln() },
  }
}

// The mean over the pen of a function of length.
pub fn Population.average(self, of_length: fn(F64) -> F64) -> F64 {
  math.sum_of(@members, member => member.share * of_length(member.length_m))
}

pub fn Population.mean_kg(self) -> F64 { @average(length => @curve.mean_kg(length)) }

// What the mean would be if every size were as likely to fit in view.
pub fn Population.uncorrected_mean_kg(self) -> F64 {
  math.sum_of(@members, member => @curve.mean_kg(member.length_m)) / F64(@members.size)
}

// The percentage of the biomass that comes from the chosen lengths.
fn Population.percent_from(self, is_chosen: fn(F64) -> Bool) -> F64 {
  chosen_kg = @average(length => if is_chosen(length) { @curve.mean_kg(length) } else { 0.0 })
  100.0 * (chosen_kg / @mean_kg())
}

pub fn Population.extrapolated_percent(self) -> F64 {
  @percent_from(length => not @curve.covers(length))
}

pub fn Population.giant_percent(self) -> F64 { @percent_from(length => @curve.is_giant(length)) }

// How many equally weighted fish would tell as much as these do (Kish's effective sample size).
pub fn Population.effective_size(self) -> F64 {
  1.0 / math.sum_of(@members, member => member.share * member.share)
}

// These come from the delta method.
pub fn Population.margins(self) -> Margins {
  mean_kg = @mean_kg()
  count = @members.size
  spread = math.sum_of(
    @members,
    member => (member.share * (@curve.mean_kg(member.length_m) / mean_kg - 1.0)).powi(2),
  )

  // An error in the exponent matters as far as the biomass lies from the curve's center.
  leverage =
    @average(length => @curve.mean_kg(length) * (length.ln() - @curve.center_log_m)) / mean_kg
  Margins {
    sampling: confidence.student_t(count - 1) * (spread * F64(count) / F64(count - 1)).sqrt(),
    curve: @curve.level_margin.hypot(@curve.exponent_margin * leverage),
    calibration: @calibration_margin(),
  }
}

pub fn Population.calibration_margin(self) -> F64 { @curve.exponent * @scale_margin }
