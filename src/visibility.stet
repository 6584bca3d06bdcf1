// How likely a fish of each length is to be measured. Each measured fish then stands for the pen in
// inverse proportion to that chance.
//
// In a still picture, a fish of length L lies wholly inside a span of the view s with chance
// 1 - L/s. But a fish that's followed right across the view is measured, and counted once, on any
// span longer than itself. Correcting video as if it were stills would overstate the large fish, so
// the two chances are mixed by how far across the view this survey's fish were followed.
import math
import ./rig { Rig }
import ./survey { Fish }
import ./view

// Smaller chances are raised to this, since they can't be estimated well, and may come out as 0.
const least_chance = 0.01

pub type Visibility {
  spans_m: List<F64>,       // shortest first
  inverse_sums: List<F64>,  // the sum of 1/s over each `spans_m[i..]`, including the empty one
  travel_m: F64 = 0.0,      // how far a fish is followed, up to one crossing of the view
  crossed: F64 = 0.0,       // the same, as a fraction of a crossing
}

pub fn Visibility.new(rig: Rig, fish: [Fish]) -> Visibility {
  require not fish.is_empty()

  spans_m = view.sample_spans_m(rig, fish.map(one => one.heading)).sorted_by(span => span)
  var inverse_sums = List.filled(spans_m.size + 1, 0.0)
  for at, span in reverse spans_m { inverse_sums[at] = inverse_sums[at + 1] + 1.0 / span }
  stills = Visibility { spans_m, inverse_sums }

  (fits, arrivals_per_m) = stills.room(survey.median(fish.map(one => one.length_m)))
  if not (fits > 0.0) { return stills }
  crossing_m = fits / arrivals_per_m
  travel_m = min(math.sum_of(fish, one => one.travel_m) / F64(fish.size), crossing_m)
  Visibility { ..stills, travel_m, crossed: travel_m / crossing_m }
}

// Returns the chance that a fish whose middle is in view fits in it, and the rate at which others
// come to fit for each meter that they swim.
fn Visibility.room(self, length_m: F64) -> (F64, F64) {
  first = @spans_m.partition_point(span => span <= length_m)
  if first == @spans_m.size { return (0.0, 0.0) }
  long_enough = F64(@spans_m.size - first) / F64(@spans_m.size)
  arrivals_per_m = @inverse_sums[first] / F64(@spans_m.size)
  (long_enough - length_m * arrivals_per_m, arrivals_per_m)
}

fn Visibility.chance(self, length_m: F64) -> F64 {
  (fits, arrivals_per_m) = @room(length_m)
  (1.0 - @crossed) * fits + @travel_m * arrivals_per_m
}

// How much a measured fish counts for. Only the ratios between these matter.
pub fn Visibility.weighting(self, length_m: F64) -> F64 {
  1.0 / max(@chance(length_m), least_chance)
}

// Whether fish of this length fit often enough for the weighting to make up for the rest.
pub fn Visibility.can_correct(self, length_m: F64) -> Bool { @chance(length_m) >= least_chance }
