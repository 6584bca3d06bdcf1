import vectors { vec3 }
import ./fixtures { pixels_of, plain_rig, side_on, sighting_of }

fn survey_of(seen: [Sighting]) -> Survey { Survey(plain_rig, seen, Tolerances {}) }

fn one_track(lengths_m: [F64]) -> Survey {
  survey_of(List.filled_by(lengths_m.size, frame => side_on(lengths_m[frame], "a", frame)))
}

test "a track's length is the median of its frames, which one long mark doesn't spoil" {
  found = one_track([0.60, 0.90, 0.61])
  expect found.fish is [fish] and fish.length_m.is_near(0.61, 1e-9) and fish.frames == 3
}

test "a frame that's over 5% shorter than its track is bent" {
  expect one_track([0.571, 0.6]).rejections == []
  found = one_track([0.569, 0.6])
  expect found.rejections == [:bent]
  expect found.fish[0].length_m.is_near(0.6, 1e-9)
}

test "a fish is checked for a bend by a mid-body point, and not by a second frame" {
  expect not one_track([0.6]).fish[0].is_bend_checked
  expect not one_track([0.6, 0.6]).fish[0].is_bend_checked
  with_mid = Sighting { ..side_on(0.6), mid: pixels_of(vec3(0.1, 0.0, 1.0)) }
  expect survey_of([with_mid]).fish[0].is_bend_checked
}

test "travel follows the frames, and not the order of the rows" {
  fish = survey_of([
    side_on(0.5, "a", 2, 0.1),
    side_on(0.5, "a", 3, 0.2),
    side_on(0.5, "a", 1, 0.0),
  ]).fish[0]
  expect fish.travel_m.is_near(0.2, 1e-9)
  expect (fish.heading - vec3(1.0, 0.0, 0.0)).length() < 1e-9
}

test "a fish heads the way that it does in the middle of its track" {
  diving = sighting_of(vec3(0.25, 0.2, 1.0), vec3(-0.05, -0.2, 1.0), "a", 2)
  fish = survey_of([diving, side_on(0.5, "a", 1), side_on(0.5, "a", 3)]).fish[0]
  expect (fish.heading - vec3(0.6, 0.8, 0.0)).length() < 1e-9
}

table Salmon | length_m: F64 {
  small      | 0.5
  medium     | 0.6
  large      | 0.7
}

type Look = straight | head_on | cut_off

test "each fish that's seen well counts once, however its rows are mixed" (
  rows: List<(Salmon, Look)>,
) {
  var seen = List<Sighting>()
  for frame, (salmon, look) in rows {
    seen.push(match look {
      :straight => side_on(salmon.length_m, salmon.name, frame)
      :head_on => sighting_of(vec3(0.1, 0.0, 0.6), vec3(0.2, 0.0, 1.4), salmon.name, frame)
      :cut_off => side_on(salmon.length_m, salmon.name, frame, 0.5)
    })
  }

  found = survey_of(seen)
  for salmon in Salmon.all {
    frames = rows.count(row => row == (salmon, :straight))
    counted = found.fish.filter(fish => fish.track == salmon.name)
    expect counted.size == min(frames, 1)
    expect counted.all(
      fish => fish.frames == frames and fish.length_m.is_near(salmon.length_m, 1e-9)
    )
  }

  expect found.rejections.count(reason => reason is :angled) == rows.count(row => row.1 is :head_on)
  expect found.rejections.size == rows.count(row => row.1 is not :straight)
}

// Lengths from 501 to 711 mm, of which none is exactly 5% shorter than another.
type Notch = Int where 0 <= it <= 30
type Posture = level | arched | turned

fn posed(length_m: F64, posture: Posture, frame: Int) -> Sighting {
  center = vec3(0.1, 0.0, 1.0)
  half = length_m / 2.0 * if posture is :turned { vec3(0.8, 0.0, 0.6) } else { vec3(1.0, 0.0, 0.0) }
  bulge = vec3(0.0, if posture is :arched { 0.1 } else { 0.0 }, 0.0)
  Sighting {
    ..sighting_of(center + half, center - half, "a", frame),
    mid: pixels_of(center + bulge),
  }
}

// The claims share the two medians with the code, so this works them out in whole millimeters.
test "a track's length is the median of its straight, side-on frames" (
  rows: List<(Notch, Posture)>,
) {
  found = survey_of(
    List.filled_by(rows.size, at => posed(F64(501 + 7 * rows[at].0) / 1000.0, rows[at].1, at))
  )
  good = rows.filter(row => row.1 is :level).map(row => 501 + 7 * row.0).sorted()
  kept = good.filter(mm => 100 * mm >= 95 * good[good.size / 2])
  expect found.rejections.count(reason => reason is :angled) == rows.count(row => row.1 is :turned)
  expect found.rejections.count(reason => reason is :bent)
    == rows.count(row => row.1 is :arched) + good.size - kept.size

  expect found.fish.size == min(good.size, 1)
  for fish in found.fish {
    middle_two = kept[(kept.size - 1) / 2] + kept[kept.size / 2]
    expect fish.length_m.is_near(F64(middle_two) / 2000.0, 1e-9) and fish.frames == kept.size
  }
}

// A fish that swims with its back arched looks just like a straight one, but for the mid-body
// point.
test "a fish counts as checked for a bend just if arching it would have got a frame rejected" (
  rows: List<(Notch, Bool)>,
) {
  [straight, arched] = [Posture.level, :arched].map(posture => {
    seen = List.filled_by(rows.size, at => {
      (notch, has_mid) = rows[at]
      sighting = posed(F64(600 + notch) / 1000.0, posture, at)
      Sighting { ..sighting, mid: if has_mid { sighting.mid } else { none } }
    })

    survey_of(seen)
  }) else panic("there are two postures")

  expect straight.rejections == []
  expect straight.fish.any(fish => fish.is_bend_checked) == arched.rejections.has(:bent)
  expect not arched.fish.any(fish => fish.is_bend_checked)
}

test "a track name that's in two recordings is two fish" {
  pooled = pool(Map.of_pairs([("am", one_track([0.5, 0.5, 0.4])), ("pm", one_track([0.7, 0.6]))]))
  expect pooled.fish.map(fish => (fish.recording, "{fish.track} {fish.length_m.to_fixed(3)}"))
    == [(some("am"), "a 0.500"), (some("pm"), "a 0.700")]
  expect pooled.rejections == [:bent, :bent]
}
