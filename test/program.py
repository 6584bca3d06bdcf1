"""Runs the built program, $PROGRAM, and reads its reports."""
import os
import re
import subprocess
from collections import namedtuple

from simulated_pen import write_survey

PROGRAM = os.path.abspath(os.environ["PROGRAM"])
STOCK = 100_000

Figure = namedtuple("Figure", "best low high")


def run(command, file, *options):
    """Runs `estimate` or `forecast`, with the rig and the samples that `write_survey` left."""
    pen = ["--rig", "rig.json", "--samples", "samples.csv", "--stock", STOCK]
    arguments = [PROGRAM, command, file, *pen, *options]
    return subprocess.run(list(map(str, arguments)), capture_output=True, text=True)


def estimate(rig, samples, tracks, *options):
    """Writes a survey to the current folder, and returns its report, which mustn't be withheld."""
    write_survey(rig, samples, tracks)
    outcome = run("estimate", "sightings.csv", *options)
    assert outcome.returncode == 0, outcome.stderr
    return outcome.stdout


def read_mean(report):
    """Returns the mean weight in kg, with its interval."""
    found = re.search(r"Mean weight +(\S+) kg \(95% interval (\S+) to (\S+)\)", report)
    return Figure(*map(float, found.groups()))
