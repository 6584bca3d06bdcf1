#!/usr/bin/env python3
"""Checks that video of the simulated pen finds its mean within 0.5%, at any steady frame rate.

It takes ten minutes. From the project's top: stet build; PROGRAM=tmp/main slow/frame_rates.py
Give another seed as an argument to see whether a failure is chance.
"""
import os
import random
import sys
from concurrent.futures import ProcessPoolExecutor
from pathlib import Path
from statistics import fmean
from tempfile import TemporaryDirectory

sys.path.append(str(Path(__file__).resolve().parent.parent / "test"))
from program import estimate, read_mean
from simulated_pen import RIG, Scene, exact_mean_kg, exact_samples, film

SEED = int(sys.argv[1]) if sys.argv[1:] else 1
SURVEYS = 25  # Chance then moves their average by about 0.1%.


def mean_kg(rng, scene):
    tracks = film(rng, RIG, 12_000, is_video=True, scene=scene)
    return read_mean(estimate(RIG, exact_samples(), tracks)).best


def is_accurate(scene):
    rng = random.Random(SEED)
    with TemporaryDirectory() as folder:
        os.chdir(folder)
        error = fmean(mean_kg(rng, scene) for _ in range(SURVEYS)) / exact_mean_kg(scene.spread) - 1
    print(f"{scene.step_m} m a frame, lengths spread by {scene.spread:.0%}: {error:+.2%}", flush=True)
    return abs(error) < 0.005


if __name__ == "__main__":
    scenes = [Scene(step_m=step_m, spread=spread)
              for step_m in (0.12, 0.25, 0.4, 0.6, 0.8) for spread in (0.09, 0.13)]
    with ProcessPoolExecutor() as pool:
        assert all(list(pool.map(is_accurate, scenes)))
