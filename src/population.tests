import ./fixtures { cube_law, plain_rig, side_on }
import ./measure { Tolerances }
import ./survey { Survey }

fn small_and_large(cameras: Rig = plain_rig) -> Population {
  measured = Survey(cameras, [side_on(0.9, "large"), side_on(0.5, "small")], Tolerances {})
  Population(cameras, measured.fish, cube_law)
}

// Integrating by hand, the plain rig has room 0.4817 for the small fish and 0.2132 for the large.
test "the large fish stands for more of the pen, which raises the mean" {
  pen = small_and_large()
  expect pen.members[1].share.is_near(0.693, 0.003)
  expect pen.uncorrected_mean_kg().is_near(4.27, 1e-9)
  expect pen.mean_kg().is_near(5.437, 0.02)
  expect pen.extrapolated_percent().is_near(92.9, 0.2)
}

test "with equal shares, the sampling margin is the textbook t interval" {
  members =
    [1.0, 2.0, 3.0, 4.0, 5.0].map(kg => Member { length_m: F64.cbrt(kg / 10.0), share: 0.2 })
  pen = Population { members, curve: cube_law }
  expect (pen.margins().sampling * pen.mean_kg()).is_near(1.963, 0.001)
  expect pen.effective_size().is_near(5.0, 1e-9)
}

test "the curve's margin grows away from the hand-weighed fish" {
  unsure = Curve { ..cube_law, level_margin: 0.03, exponent_margin: 0.2 }
  (offset, margin) = each((0.0, 0.03), (0.2, 0.05), (-0.2, 0.05))
  member = Member { length_m: (unsure.center_log_m + offset).exp(), share: 0.5 }
  expect Population { members: [member, member], curve: unsure }.margins()
    .total()
    .is_near(margin, 1e-9)
}

test "a scale error of 1% is 3% in weight" {
  pen = small_and_large(Rig { ..plain_rig, scale_error_percent: 1.0 })
  expect pen.margins().calibration.is_near(0.03, 0.0002)
}
