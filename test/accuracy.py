#!/usr/bin/env python3
"""Checks the built program, $PROGRAM, against simulated pens whose true weights are known.

The pass marks leave room for chance, so the seed shouldn't matter. To see whether a failure is
chance all the same, give another seed as an argument.
"""
import os
import random
import re
import sys
from collections import namedtuple
from concurrent.futures import ProcessPoolExecutor
from math import log, sqrt
from pathlib import Path
from statistics import fmean

from program import STOCK, Figure, estimate, read_mean
from simulated_pen import LOG_WEIGHT, TRUE_MEAN_KG, UNLIKE_RIG, film, weigh

FOLDER = Path.cwd()

LIGHTER = [0] + [LOG_WEIGHT.cdf(log(kg)) for kg in range(1, 9)] + [1]
TRUE_COUNTS = [round(STOCK * (below - start)) for start, below in zip(LIGHTER, LIGHTER[1:])]

Report = namedtuple("Report", "mean uncorrected classes")


def survey(samples, tracks, *options):
    report = estimate(UNLIKE_RIG, samples, tracks, *options)
    uncorrected = re.search(r"(\S+) kg before", report)[1]
    rows = re.findall(r"% +(\d+) +(\d+) to (\d+)\n", report.replace(",", ""))
    classes = [Figure(*map(int, row)) for row in rows]
    assert len(classes) == len(TRUE_COUNTS) and sum(count.best for count in classes) == STOCK
    return Report(read_mean(report), float(uncorrected), classes)


def check_a_large_survey_finds_the_truth(name, report, is_video):
    print(f"{name}: true {TRUE_MEAN_KG:.3f}, found {report.mean.best}, "
          f"uncorrected {report.uncorrected}")
    assert abs(report.mean.best / TRUE_MEAN_KG - 1) < 0.01
    assert is_video or report.uncorrected / TRUE_MEAN_KG < 0.975
    for count, truth in zip(report.classes, TRUE_COUNTS):
        assert abs(count.best - truth) / STOCK < 0.015


def check_an_interval(name, figures, truth, widest):
    """`widest` limits its width, as a multiple of the width that the actual errors call for."""
    held = fmean(figure.low <= truth <= figure.high for figure in figures)
    print(f"{name}: held the truth in {held:.1%} of surveys")
    assert held >= 0.9  # A true 95% interval is over four standard errors above this.
    if widest:
        needed = 2 * 1.96 * sqrt(fmean((figure.best - truth) ** 2 for figure in figures))
        width = fmean(figure.high - figure.low for figure in figures) / needed
        print(f"{name}: {width:.2f} times as wide as it needs to be")
        assert width <= widest


def check_the_intervals_hold_the_truth(name, reports):
    check_an_interval(f"{name}, mean", [report.mean for report in reports], TRUE_MEAN_KG, 1.25)
    for at, truth in enumerate(TRUE_COUNTS):
        # A class that's nearly empty has to allow for fish that weren't seen, so it's always wide.
        widest = 1.7 if truth > 0.03 * STOCK else None
        counts = [report.classes[at] for report in reports]
        check_an_interval(f"{name}, class from {at} kg", counts, truth, widest)


def check(is_video, seed):
    name = "video" if is_video else "stills"
    os.makedirs(FOLDER / name, exist_ok=True)
    os.chdir(FOLDER / name)
    rng = random.Random(seed)
    filmed = film(rng, UNLIKE_RIG, 12_000, is_video)
    check_a_large_survey_finds_the_truth(name, survey(weigh(rng, 5_000), filmed), is_video)

    # Filming is slow, so each small survey draws its fish from the large one's. Now and then one
    # would rightly be withheld for its hand-weighed range, so those limits are lifted.
    def surveys(count, samples, tracks):
        options = "--max-outside 100 --max-extrapolated 100 --max-giants 100".split()
        return [survey(weigh(rng, samples), rng.choices(filmed, k=tracks), *options)
                for _ in range(count)]

    # In the first, most of the error is from which fish were filmed. In the second, it's the curve's.
    check_the_intervals_hold_the_truth(f"{name}, few filmed", surveys(1000, samples=150, tracks=220))
    check_the_intervals_hold_the_truth(f"{name}, few weighed", surveys(400, samples=12, tracks=800))


if __name__ == "__main__":
    seed = int(sys.argv[1]) if sys.argv[1:] else 1
    with ProcessPoolExecutor(2) as pool:
        list(pool.map(check, [False, True], [seed, seed]))
