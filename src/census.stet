// Decides which of a survey's fish count, by holding their lengths against the hand-weighed ones.
import ./curve { Curve, millimeters }
import ./survey { Fish, Survey }

// Each measured fish is either one of the `salmon`, which are all that's weighed, or too small.
pub type Census {
  pub readonly curve: Curve,
  pub readonly salmon: List<Fish>,
  pub readonly too_small: Size,
  pub readonly outside: Size,  // how many are outside the hand-weighed range, too small or not
}
  claim every fish in @salmon { not is_under_half(@curve, fish.length_m) }

pub spec fn is_under_half(curve: Curve, length_m: F64) -> Bool {
  2.0 * (length_m * 1000.0).round() < (curve.shortest_m * 1000.0).round()
}

spec fn is_hand_weighed(curve: Curve, length_m: F64) -> Bool {
  (curve.shortest_m * 1000.0).round()
    <= (length_m * 1000.0).round()
    <= (curve.longest_m * 1000.0).round()
}

pub fn Census.new(survey: Survey, curve: Curve) -> Census {
  claim identical(result.curve, curve)
  claim identical(
    result.salmon,
    survey.fish.filter(fish => not is_under_half(curve, fish.length_m)),
  )
  claim result.salmon.size + result.too_small == survey.fish.size
  claim result.outside == survey.fish.count(fish => not is_hand_weighed(curve, fish.length_m))

  salmon = survey.fish.filter(fish => not curve.is_too_small(fish.length_m))
  too_small = survey.fish.size - salmon.size
  outside = survey.fish.count(fish => not curve.covers(fish.length_m))
  Census { curve, salmon, too_small, outside }
}

// Longest first, and by name if their lengths are the same to the millimeter.
pub fn Census.giants(self) -> List<Fish> {
  @salmon
    .filter(fish => @curve.is_giant(fish.length_m))
    .sorted_by(fish => (-millimeters(fish.length_m), fish.tiebreak()))
}
