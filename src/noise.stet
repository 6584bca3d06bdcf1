// Whether the marks are unsteady enough to make a pen read heavy.
//
// Noise in a mark puts its point too near or too far, the more so the further away it is. That
// stretches a fish, and gets short fish rejected as bent more often than long ones. Both grow with
// the square of the error against the fish's length, and both fade as a fish gets more frames.
import math
import ./survey { Fish }

// In simulated pens, noise of this share of a length makes the mean about 1% heavy. The two figures
// here were chosen from such pens, and test/noisy_marks.py checks them.
const most_noise = 0.06

// Most of the harm comes through the check for a bend, so it's less without a mid-body point.
const unchecked_harm = 1.0 / 3.0

pub fn is_too_much(fish: [Fish]) -> Bool {
  harm = math.sum_of(fish, one => {
    squared = (one.depth_noise_m / one.length_m).powi(2)
    if one.is_bend_checked { squared } else { squared * unchecked_harm }
  })

  harm / F64(fish.sum(one => one.frames)) > most_noise.powi(2)
}
