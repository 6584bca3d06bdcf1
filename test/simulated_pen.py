"""Films a made-up pen whose true weights are known. It shares no code with the program.

Fish are put anywhere in the water, and only those that land in both frames are written down, so
large fish go missing just as they do at sea. Run it to write the example's recordings to the current folder.
"""
import json
import random
from collections import namedtuple
from math import cos, exp, log, radians, sin
from statistics import NormalDist

CAMERA = dict(width=1280, height=960, fx=1200, fy=1200, cx=645, cy=475, k1=0.12, p1=0.001)
TOE_IN, BASELINE = 0.06, 0.25
RIG = dict(left=CAMERA, right=CAMERA, rotation=[0, TOE_IN, 0], translation_m=[-BASELINE, 0, 0],
           near_m=0.6, far_m=1.6)
OTHER_CAMERA = dict(width=1400, height=900, fx=1260, fy=1245, cx=670, cy=465, k1=0.05, p1=-0.002)
UNLIKE_RIG = dict(RIG, right=OTHER_CAMERA)
BALLS = {1.6: ((0.1, 0, 1.2), 1.25), 3: ((0.1, 0, 2.2), 2.5)}  # Each holds a view to that `far_m`.

LOG_LENGTH = NormalDist(log(0.68), 0.09)
KG_AT_ONE_METER, EXPONENT, SCATTER = 12.5, 3.1, 0.08
LOG_WEIGHT = log(KG_AT_ONE_METER) + EXPONENT * LOG_LENGTH + NormalDist(0, SCATTER)
TRUE_MEAN_KG = exp(LOG_WEIGHT.mean + LOG_WEIGHT.variance / 2)

COLUMNS = [f"{side}_{part}_{axis}"
           for part in ("nose", "tail", "mid") for side in ("left", "right") for axis in "xy"]


# `step_m` is how far a fish swims between frames of video, and `spread` is that of the log lengths.
Scene = namedtuple("Scene", "step_m spread noise_px", defaults=[0.12, LOG_LENGTH.stdev, 0.7])


def draw_length(rng, spread=LOG_LENGTH.stdev):
    return exp(rng.gauss(LOG_LENGTH.mean, spread))


def moved(point, direction, distance):
    return [p + d * distance for p, d in zip(point, direction)]


def pixel(c, x, y, z):
    """Where the camera c sees a point in its own axes, or None if it's out of frame."""
    if z <= 0:
        return None
    x, y = x / z, y / z
    r2 = x * x + y * y
    u = c["cx"] + c["fx"] * (x * (1 + c["k1"] * r2) + 2 * c["p1"] * x * y)
    v = c["cy"] + c["fy"] * (y * (1 + c["k1"] * r2) + c["p1"] * (r2 + 2 * y * y))
    return [u, v] if 0 <= u <= c["width"] and 0 <= v <= c["height"] else None


def marks(rng, rig, points, noise_px):
    """The tracker's noisy pixels for these points, or None unless both cameras see them all."""
    seen, shift = [], rig["translation_m"][0]
    for x, y, z in points:
        left = pixel(rig["left"], x, y, z)
        right = left and pixel(rig["right"], cos(TOE_IN) * x + sin(TOE_IN) * z + shift, y,
                               cos(TOE_IN) * z - sin(TOE_IN) * x)
        if not right or z > rig["far_m"] + 0.05:
            return None
        seen += left + right
    return [value + rng.gauss(0, noise_px) for value in seen]


def film_one_fish(rng, rig, is_video, size, scene):
    """Yields the marks in each frame that the fish is in. In video, it swims right past."""
    length = size * draw_length(rng, scene.spread)
    yaw, pitch = radians(rng.gauss(0, 20)), radians(rng.gauss(0, 8))
    ahead = (cos(yaw) * cos(pitch), sin(pitch), sin(yaw) * cos(pitch))
    aside = (-sin(yaw), 0, cos(yaw))
    below = (-cos(yaw) * sin(pitch), cos(pitch), -sin(yaw) * sin(pitch))
    center, reach = BALLS[rig["far_m"]]
    path = moved(moved(center, aside, rng.uniform(-reach, reach)), below, rng.uniform(-reach, reach))
    step = scene.step_m if is_video else 2 * reach
    along = -reach + rng.uniform(0, step)
    while along < reach:
        middle = moved(path, ahead, along)
        bulge = rng.uniform(0.15, 0.22) if rng.random() < 0.1 else 0
        half = length * (1 - 8 / 3 * bulge**2) / 2
        seen = marks(rng, rig, [moved(middle, ahead, half), moved(middle, ahead, -half),
                                moved(middle, aside, bulge * length)], scene.noise_px)
        if seen:
            yield seen
        along += step


def film(rng, rig, count, is_video, size=1, scene=Scene()):
    """Returns the tracks of `count` fish that were seen, with a line of pixels for each frame.

    `size` multiplies every length, for the same pen at an earlier or a later date.
    """
    tracks = []
    while len(tracks) < count:
        if frames := list(film_one_fish(rng, rig, is_video, size, scene)):
            tracks.append([",".join(f"{value:.1f}" for value in seen) for seen in frames])
    return tracks


def weigh(rng, count):
    """Returns a line of the samples file for each of `count` fish."""
    samples = []
    for _ in range(count):
        length = draw_length(rng)
        weight = KG_AT_ONE_METER * length**EXPONENT * exp(rng.gauss(0, SCATTER))
        samples.append(f"{length * 100:.1f},{weight:.2f}")
    return samples


def exact_samples():
    """Hand-weighed fish that give the true curve, with no scatter, for any length that's filmed."""
    return [f"{cm},{KG_AT_ONE_METER * (cm / 100) ** EXPONENT}" for cm in (40, 70, 120)]


def exact_mean_kg(spread):
    """The pen's mean by that curve."""
    return KG_AT_ONE_METER * exp(EXPONENT * LOG_LENGTH.mean + (EXPONENT * spread) ** 2 / 2)


def write_survey(rig, samples, tracks):
    with open("rig.json", "w") as out:
        fields = ",\n".join(f'  "{name}": {json.dumps(value)}' for name, value in rig.items())
        print("{\n" + fields + "\n}", file=out)

    with open("samples.csv", "w") as out:
        print("length_cm,weight_kg", *samples, sep="\n", file=out)

    write_sightings("sightings.csv", tracks)


def write_sightings(name, tracks):
    with open(name, "w") as out:
        print("track", "frame", *COLUMNS, sep=",", file=out)
        for track, frames in enumerate(tracks, start=1):
            for frame, pixels in enumerate(frames, start=10 * track):
                out.write(f"{track},{frame},{pixels}\n")


if __name__ == "__main__":
    rng = random.Random(1)
    write_survey(RIG, weigh(rng, 60), film(rng, RIG, 150, is_video=True))
    for name, count, size in [("jan-am", 90, 0.95), ("jan-pm", 90, 0.95), ("murky", 20, 0.975)]:
        write_sightings(f"{name}.csv", film(rng, RIG, count, is_video=False, size=size))
