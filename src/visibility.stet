// How likely a fish of each length is to be measured. Each measured fish then stands for the pen in
// inverse proportion to that chance.
//
// In a still picture, a fish of length L lies wholly inside a span of the view s with chance
// 1 - L/s. But a fish that's followed right across the view is measured, and counted once, on any
// span longer than itself. Correcting video as if it were stills would overstate the large fish, so
// the two chances are mixed by how far across the view this survey's fish were followed.
import math
import ./rig { Rig }
import ./survey { Fish }
import ./view

// Smaller chances are raised to this, since they can't be estimated well, and may come out as 0.
const least_chance = 0.01

pub type Visibility {
  spans_m: List<F64>,       // shortest first
  inverse_sums: List<F64>,  // the sum of 1/s over each `spans_m[i..]`, including the empty one
  step_m: F64,              // how far a fish swims between frames
  crossing_m: F64 = 0.0,    // how far a typical fish swims while it's in view
  crossed: F64 = 0.0,       // how far across the fish were followed, from 0 in stills to 1
}

pub fn Visibility.new(rig: Rig, fish: [Fish]) -> Visibility {
  require not fish.is_empty()

  spans_m = view.sample_spans_m(rig, fish.map(one => one.heading)).sorted_by(span => span)
  var inverse_sums = List.filled(spans_m.size + 1, 0.0)
  for at, span in reverse spans_m { inverse_sums[at] = inverse_sums[at + 1] + 1.0 / span }
  stills = Visibility { spans_m, inverse_sums, step_m: typical_step_m(fish) }

  typical_m = survey.median(fish.map(one => one.length_m))
  (fits, arrivals_per_m) = (stills.still_chance(typical_m), stills.arrivals_per_m(typical_m))
  if not (fits > 0.0 and arrivals_per_m > 0.0) { return stills }

  followed_m = math.sum_of(fish, one => one.travel_m)
  if followed_m == 0.0 { return stills }
  across_m = math.sum_of(fish, one => stills.travel_across_m(one.length_m))
  crossed = min(followed_m / across_m, 1.0)
  Visibility { ..stills, crossing_m: fits / arrivals_per_m, crossed }
}

fn typical_step_m(fish: [Fish]) -> F64 {
  steps = fish.filter(one => one.frames > 1).map(one => one.travel_m / F64(one.frames - 1))
  if steps.is_empty() { 0.0 } else { survey.median(steps) }
}

// The mean of 1/s over all spans, where those that are too short for this length count as 0.
fn Visibility.opening(self, length_m: F64) -> F64 {
  first = @spans_m.partition_point(span => span <= length_m)
  if first == @spans_m.size { 0.0 } else { @inverse_sums[first] / F64(@spans_m.size) }
}

// The chance that a fish whose middle is in view fits in it.
fn Visibility.still_chance(self, length_m: F64) -> F64 {
  long_enough = @spans_m.size - @spans_m.partition_point(span => span <= length_m)
  if long_enough == 0 { return 0.0 }
  F64(long_enough) / F64(@spans_m.size) - length_m * @opening(length_m)
}

// The rate at which fish are first caught whole, for each meter that they swim. A fish goes up to a
// step further before the next frame is taken, and has to fit then too. Any part of a step is as
// likely as another, so this averages over five equal parts, each taken at its middle.
fn Visibility.arrivals_per_m(self, length_m: F64) -> F64 {
  math.sum_of([0.1, 0.3, 0.5, 0.7, 0.9], part => @opening(length_m + part * @step_m)) / 5.0
}

// The mean distance from first frame to last, of fish that swim right across. It's made up of whole
// steps, and each needs room for both the fish and the step. So in slow video it's far shorter than
// a crossing, and most fish are seen just once.
fn Visibility.travel_across_m(self, length_m: F64) -> F64 {
  fits_twice = @still_chance(length_m + @step_m)
  if fits_twice > 0.0 { fits_twice / @arrivals_per_m(length_m) } else { 0.0 }
}

fn Visibility.chance(self, length_m: F64) -> F64 {
  (1.0 - @crossed) * @still_chance(length_m) + @crossed * @crossing_m * @arrivals_per_m(length_m)
}

// How much a measured fish counts for. Only the ratios between these matter.
pub fn Visibility.weighting(self, length_m: F64) -> F64 {
  1.0 / max(@chance(length_m), least_chance)
}

// Whether fish of this length fit often enough for the weighting to make up for the rest.
pub fn Visibility.can_correct(self, length_m: F64) -> Bool { @chance(length_m) >= least_chance }
