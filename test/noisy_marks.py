#!/usr/bin/env python3
"""Checks that the built program, $PROGRAM, warns of unsteady marks when they make a pen read heavy.

Each pen is filmed once with exact marks, which are then spoiled in several ways. One that reads 2%
heavier for it has to get the warning, and one that reads under 0.5% heavier mustn't. Give another
seed as an argument for other fish.
"""
import os
import random
import sys
from collections import Counter
from concurrent.futures import ProcessPoolExecutor
from itertools import product
from pathlib import Path

from program import estimate, read_mean
from simulated_pen import RIG, Scene, exact_samples, film

FOLDER = Path.cwd()
SEED = int(sys.argv[1]) if sys.argv[1:] else 1


def mean_and_warning(rig, tracks):
    """Returns the mean, and whether it came with the warning."""
    report = estimate(rig, exact_samples(), tracks)
    return read_mean(report).best, "too unsteady" in report


def spoiled(rng, tracks, has_mid, noise_px=0, sag_px=0):
    """`sag_px` lowers all the right camera's marks alike, as a knock to the rig would."""
    def spoil(line):
        cells = [f"{float(cell) + rng.gauss(sag_px * (at % 4 == 3), noise_px):.1f}"
                 for at, cell in enumerate(line.split(","))]
        return ",".join(cells if has_mid else cells[:8] + [""] * 4)

    return [[spoil(line) for line in frames] for frames in tracks]


def check_a_pen(far_m, baseline_m, step_m):
    """Returns how many of its surveys had to get the warning, and how many had to be spared."""
    folder = FOLDER / f"{far_m}-{baseline_m}-{step_m}"
    folder.mkdir(exist_ok=True)
    os.chdir(folder)
    rng, verdicts = random.Random(SEED), Counter()
    rig = dict(RIG, far_m=far_m, translation_m=[-baseline_m, 0, 0])
    count = 1500 if step_m == 0.12 else 5000  # Fast video loses few fish, so it varies less.
    tracks = film(rng, rig, count, is_video=bool(step_m), scene=Scene(step_m=step_m, noise_px=0))
    for has_mid in True, False:
        exact_kg, _ = mean_and_warning(rig, spoiled(rng, tracks, has_mid))
        for flaw in dict(noise_px=0.7), dict(noise_px=2), dict(sag_px=4):
            kg, is_warned = mean_and_warning(rig, spoiled(rng, tracks, has_mid, **flaw))
            heavy = kg / exact_kg - 1
            survey = f"{far_m=} {baseline_m=} {step_m=} {has_mid=} {flaw}: {heavy:+.1%}, {is_warned=}"
            print(survey, flush=True)
            if not 0.005 <= heavy < 0.02:
                assert is_warned == (heavy >= 0.02), survey
                verdicts[is_warned] += 1
    return verdicts


if __name__ == "__main__":
    pens = product([3, 1.6], [0.25, 0.12], [None, 0.12, 0.4])  # A step of None is stills.
    with ProcessPoolExecutor(2) as pool:
        verdicts = sum(pool.map(check_a_pen, *zip(*pens)), Counter())
    assert verdicts[True] >= 5 and verdicts[False] >= 30, verdicts
