#!/usr/bin/env python3
"""Checks the built program, $PROGRAM, against simulated pens whose true weights are known."""
import os
import re
import subprocess
from math import log

from simulated_pen import LOG_WEIGHT, TRUE_MEAN_KG, write_survey

STOCK = 100_000


def estimate():
    """Returns (mean, low, high), the uncorrected mean, and each class's (count, fewest, most)."""
    arguments = f"estimate sightings.csv --rig rig.json --samples samples.csv --stock {STOCK}"
    report = subprocess.check_output([os.environ["PROGRAM"], *arguments.split()], text=True)
    mean = re.search(r"Mean weight +(\S+) kg \(95% interval (\S+) to (\S+)\)", report).groups()
    uncorrected = re.search(r"(\S+) kg before", report)[1]
    classes = re.findall(r"% +(\d+) +(\d+) to (\d+)\n", report.replace(",", ""))
    return [*map(float, mean)], float(uncorrected), [[*map(int, row)] for row in classes]


def check_a_large_survey_finds_the_truth(is_video):
    write_survey(seed=1, tracks=12_000, samples=5_000, is_video=is_video)
    (mean, _, _), uncorrected, classes = estimate()
    print(f"video: {is_video}, true: {TRUE_MEAN_KG:.3f}, found: {mean}, uncorrected: {uncorrected}")
    assert abs(mean / TRUE_MEAN_KG - 1) < 0.01
    assert is_video or uncorrected / TRUE_MEAN_KG < 0.975

    lighter = [0] + [LOG_WEIGHT.cdf(log(kg)) for kg in range(1, 9)] + [1]
    assert sum(count for count, _, _ in classes) == STOCK
    for at, (count, _, _) in enumerate(classes):
        assert abs(count / STOCK - (lighter[at + 1] - lighter[at])) < 0.015


def check_the_interval_usually_holds_the_truth(is_video, surveys=60):
    hits = 0
    for seed in range(surveys):
        write_survey(seed, tracks=220, samples=150, is_video=is_video)
        (_, low, high), _, _ = estimate()
        hits += low <= TRUE_MEAN_KG <= high
    print(f"video: {is_video}, the interval held in {hits} of {surveys} surveys")
    assert hits >= 0.88 * surveys  # A true 95% interval does worse for 1 set of seeds in 100.


if __name__ == "__main__":
    for video in (False, True):
        check_a_large_survey_finds_the_truth(video)
        check_the_interval_usually_holds_the_truth(video)
