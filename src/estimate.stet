// Decides whether a survey is good enough to give a biomass, and gives it if so.
import ./census { Census, is_under_half }
import ./classes { Boundaries, SizeClass, Stock }
import ./figure { Figure }
import ./measure { Percent }
import ./population { Margins, Population }
import ./rig { Rig }
import ./survey { Fish }

// One fish has no spread, and so no interval.
pub type MinFish = Int where it >= 2

pub data Standards {
  min_fish: MinFish = 100,
  max_outside_percent: Percent = 10,
  max_extrapolated_percent: Percent = 25,
  // A few giants, or bad marks that look like giants, can carry much of the biomass by themselves.
  max_giants_percent: Percent = 2,
}

pub type Withheld =
  | too_few_fish(left_out: Size)  // It holds the number that were too small to count.
  | too_many_outside
  | too_much_extrapolated(percent: F64)
  | too_much_from_giants(percent: F64, giants: List<Fish>)
  | out_of_scale  // The figures are too large to hold.

// Only this module can make one, so there's no biomass that hasn't met the standards.
pub type Estimate {
  pub readonly stock: Stock,
  pub readonly mean: Figure,
  pub readonly biomass: Figure,
  pub readonly classes: List<SizeClass>,
  pub readonly margins: Margins,
  pub readonly uncorrected_mean_kg: F64,
  pub readonly pen: Population,
}
  claim @classes.sum(class => class.count) == @stock
  claim every class in @classes {
    class.interval is some(interval)
      and 0 <= interval.fewest <= class.count <= interval.most <= @stock
  }

  claim @biomass.best.units == @mean.best.units * @stock
  claim 0 <= @mean.low <= @mean.best <= @mean.high
  claim 0 <= @biomass.low <= @biomass.best <= @biomass.high

  // Only a forecast has a line for a survey to be off.
  claim not @pen.warnings.has(:off_line)

  // The pen that's weighed, here or in a forecast, holds no fish that's too small to be a salmon.
  claim every member in @pen.members { not is_under_half(@pen.curve, member.length_m) }

pub fn Estimate.new(
  rig: Rig,
  census: Census,
  stock: Stock,
  boundaries: Boundaries,
  standards: Standards,
) -> Estimate {
  spec has_enough = census.salmon.size >= standards.min_fish
  spec is_covered =
    100 * census.outside <= standards.max_outside_percent * (census.salmon.size + census.too_small)
  claim if succeeds { has_enough and is_covered and result.stock == stock }
  claim if succeeds {
    identical(result.pen, Population(rig, census.salmon, census.curve))
  }

  claim (fails Withheld.too_few_fish(_)) == not has_enough
  claim (fails Withheld.too_many_outside) == (has_enough and not is_covered)
  claim if has_enough and is_covered {
    percent = Population(rig, census.salmon, census.curve).extrapolated_percent()
    limit = F64(standards.max_extrapolated_percent)
    (if succeeds { percent <= limit })
      and (fails Withheld.too_much_extrapolated(_)) == (percent > limit)
  }

  claim if succeeds {
    Population(rig, census.salmon, census.curve).giant_percent()
      <= F64(standards.max_giants_percent)
  }

  // The giants are blamed just when they're over their limit, and the other three are met.
  claim if has_enough and is_covered {
    pen = Population(rig, census.salmon, census.curve)
    (fails Withheld.too_much_from_giants(_, _))
      == (pen.extrapolated_percent() <= F64(standards.max_extrapolated_percent)
        and pen.giant_percent() > F64(standards.max_giants_percent))
  }

  if census.salmon.size < standards.min_fish { fail Withheld.too_few_fish(census.too_small) }

  // This is the only limit that the fish which are too small count towards.
  allowed_outside = (census.salmon.size + census.too_small) * standards.max_outside_percent / 100
  if census.outside > allowed_outside { fail Withheld.too_many_outside }

  pen = Population(rig, census.salmon, census.curve)
  extrapolated = pen.extrapolated_percent()
  if extrapolated.is_nan() { fail Withheld.out_of_scale }
  if extrapolated > F64(standards.max_extrapolated_percent) {
    fail Withheld.too_much_extrapolated(extrapolated)
  }

  from_giants = pen.giant_percent()
  if from_giants.is_nan() { fail Withheld.out_of_scale }
  if from_giants > F64(standards.max_giants_percent) {
    fail Withheld.too_much_from_giants(from_giants, census.giants())
  }

  margins = pen.margins()
  mean = Figure.around(pen.mean_kg(), margins.total()) else fail Withheld.out_of_scale
  biomass = mean.times(stock) else fail Withheld.out_of_scale
  Estimate {
    stock,
    mean,
    biomass,
    classes: classes.divide_with_intervals(pen, boundaries, stock),
    margins,
    uncorrected_mean_kg: pen.uncorrected_mean_kg(),
    pen,
  }
}
