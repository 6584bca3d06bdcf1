#!/usr/bin/env python3
"""Checks the built program's forecasts, $PROGRAM, against a plain model of the method.

The model only uses `estimate`, on recordings that it joins itself, and so shares none of the
forecast's code. Give another seed as an argument for other pens.
"""
import random
import re
import sys
from collections import Counter, namedtuple
from datetime import date, timedelta
from functools import partial
from math import exp, hypot
from statistics import linear_regression

import program
from program import STOCK, read_mean
from simulated_pen import RIG, film, weigh, write_sightings, write_survey

Report = namedtuple("Report", "mean low high sampling curve counts")
Survey = namedtuple("Survey", "day report file")


def run(command, file, *options):
    return program.run(command, file, "--min-fish", 30, *options)


def parse(text):
    margins = re.search(r"sampling (\S+)%, curve (\S+)%", text).groups()
    counts = re.findall(r"\d% +(\d+)", text.replace(",", ""))
    return Report(*read_mean(text), *(float(m) / 100 for m in margins), list(map(int, counts)))


def record(rng, days):
    """Writes a shuffled list of recordings. Returns each date's as one file, with no name twice."""
    rows, joined = [], {}
    growth = rng.uniform(-0.0002, 0.001)
    graded = 1.08 if rng.random() < 0.3 else 1  # The small fish go just before the last survey.
    for day in days:
        tracks = []
        for part in range(rng.randint(1, 3)):
            size = 1 + growth * (day - days[-1]).days / 2
            size *= graded if day == days[-1] else 1
            filmed = film(rng, RIG, rng.randint(25, 60), is_video=False, size=size)
            write_sightings(f"{day}-{part}.csv", filmed)
            rows.append(f"{day},{day}-{part}.csv")
            tracks += filmed
        joined[day] = f"{day}.csv"
        write_sightings(joined[day], tracks)
    rng.shuffle(rows)
    with open("surveys.csv", "w") as out:
        print("date,sightings", *rows, sep="\n", file=out)
    return joined


def check_the_figures(found, used, root_at, samples):
    roots = [one.report.mean ** (1 / 3) for one in used]
    root = root_at(roots)
    assert found.mean == round(root**3, 3)

    # The line is linear in the roots, so a root's coefficient is the line through it alone.
    # `estimate` prints its margins to 0.1%, which is how closely they can be checked.
    coefficients = [root_at([float(one is other) for other in used]) for one in used]
    terms = [c * y / root for c, y in zip(coefficients, roots)]
    sampling = hypot(*(term * one.report.sampling for term, one in zip(terms, used)))
    assert abs(found.sampling - sampling) <= 0.0005 * (1 + hypot(*terms))
    latest = used[-1]
    assert found.curve == latest.report.curve
    factor = exp(hypot(found.sampling, found.curve))
    assert abs(found.high / found.mean / factor - 1) < 0.001
    assert abs(found.mean / found.low / factor - 1) < 0.001

    # Making every hand-weighed fish heavier makes every measured one heavier in proportion.
    with open("grown.csv", "w") as out:
        print("length_cm,weight_kg", file=out)
        for length, weight in (sample.split(",") for sample in samples):
            print(length, float(weight) * found.mean / latest.report.mean, sep=",", file=out)
    assert found.counts == parse(run("estimate", latest.file, "--samples", "grown.csv").stdout).counts
    assert sum(found.counts) == STOCK


def check_the_targets(forecast, plain, means):
    """`means` has each allowed day's mean. The targets are on some of those, and a gram above."""
    days = list(means)
    for near in days[0], days[len(days) // 2], days[-1]:
        for kg in means[near], round(means[near] + 0.001, 3):
            day = next((day for day in days if means[day] >= kg), None)
            if day is None:
                verdict = f"not reached by {days[-1]}, the last date allowed"
            else:
                verdict = f"already by {day}" if day == days[0] else f"on {day}"
            outcome = forecast("--target", kg)
            assert (outcome.returncode, outcome.stderr) == (0, plain.stderr)
            assert outcome.stdout == f"{plain.stdout}\nTarget         {kg:g} kg {verdict}\n"


def check_a_pen(rng):
    """Returns how the forecast ended."""
    samples = weigh(rng, 200)
    write_survey(RIG, samples, [])
    start = date(2027, 1, 1) + timedelta(rng.randrange(730))
    days = [start + timedelta(n) for n in sorted(rng.sample(range(0, 130, 5), rng.randint(2, 6)))]
    on = days[-1] + timedelta(rng.randrange(50))
    sea = [rng.randint(30, 180) / 10 for _ in range(12)]
    estimates = {day: (run("estimate", file), file) for day, file in record(rng, days).items()}
    forecast = partial(run, "forecast", "surveys.csv", "--on", on, "--sea", ",".join(map(str, sea)))
    outcome = forecast()

    good = [Survey(day, parse(ran.stdout), file)
            for day, (ran, file) in estimates.items() if ran.returncode == 0]
    used = [one for one in good if (good[-1].day - one.day).days <= 90]
    expected = []
    for day, (ran, _) in estimates.items():
        verdict = "withheld" if ran.returncode else re.search(r"Mean weight +(.*)", ran.stdout)[1]
        if not ran.returncode and day < used[0].day:
            verdict += ", too old"
        expected.append(f"{day}: {re.search(r'Fish measured +(.*)', ran.stdout)[1]} fish, {verdict}")
    listed, _, figures = outcome.stdout.partition("\n\n")
    assert [line[15:] for line in listed.splitlines()] == expected

    def degree_days(day):
        return sum(sea[(start + timedelta(n)).month - 1] for n in range((day - start).days))

    def root_at(roots, day=on):
        slope, intercept = linear_regression([degree_days(one.day) for one in used], roots)
        return intercept + slope * degree_days(day)

    def refused(reason, detail=""):
        assert outcome.returncode == 1 and not figures
        assert re.search(f"no forecast: .*{reason}.*{detail}\n", outcome.stderr)
        return reason

    if len(used) < 2:
        return refused("fewer than two")
    last_allowed = used[-1].day + (used[-1].day - used[0].day)
    if on > last_allowed:
        return refused("further ahead", last_allowed)
    roots = [one.report.mean ** (1 / 3) for one in used]
    if root_at(roots) <= root_at(roots, used[0].day):
        return refused("doesn't rise")
    assert outcome.returncode == 0 and f"{on}, from {len(used)} surveys" in figures
    check_the_figures(parse(figures), used, root_at, samples)
    latest = used[-1].report
    is_off_line = not latest.low <= round(root_at(roots, used[-1].day) ** 3, 3) <= latest.high
    assert ("off the line" in figures) == is_off_line
    allowed = [used[-1].day + timedelta(n) for n in range((last_allowed - used[-1].day).days + 1)]
    check_the_targets(forecast, outcome, {day: round(root_at(roots, day) ** 3, 3) for day in allowed})
    return "off the line" if is_off_line else "forecast"


if __name__ == "__main__":
    rng = random.Random(int(sys.argv[1]) if sys.argv[1:] else 1)
    endings = Counter(check_a_pen(rng) for _ in range(60))
    print(endings)
    assert len(endings) == 5
