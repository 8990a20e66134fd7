#!/usr/bin/env python3
"""Audits the printed reports of the built program, $PROGRAM, with Python's exact fractions."""
import os
import random
import re
import subprocess
from fractions import Fraction

KINDS = ["aircraft", "crew", "passengers"]
rng = random.Random(1)


def run(dependencies, *options):
    """Returns the report's sections, by the words before their colons."""
    listing = "".join(" ".join(map(str, dependency)) + "\n" for dependency in dependencies)
    command = [os.environ["PROGRAM"], *options]
    report = subprocess.run(command, input=listing, capture_output=True, text=True, check=True)
    return dict(section.split(": ", 1) for section in report.stdout.split("\n\n"))


def rows(section):
    return [re.split(r"  +", line.strip()) for line in section.splitlines()[2:]]


def number(text):
    return sum(map(Fraction, text.split()))


def period_of(report):
    return number(report["Shortest period"].split(" minute")[0])


def audit(dependencies, *options):
    report = run(dependencies, *options)
    period = period_of(report)

    circuit = [dependencies[int(row[0]) - 1] for row in rows(report["Critical circuit"])]
    assert all(circuit[i - 1][2] == step[1] for i, step in enumerate(circuit))
    assert period == Fraction(sum(step[3] for step in circuit), sum(step[4] for step in circuit))

    departures = {}
    for flight, minute, time in rows(report["Timetable"]):
        hours, minutes = time.split(":")
        departures[flight] = number(minute)
        assert departures[flight] == 60 * int(hours) + number(minutes)

    slacks = rows(report["Slack"])
    assert len(slacks) == len(dependencies)
    for dependency, row in zip(dependencies, slacks):
        _, source, target, minutes, back = dependency
        assert row[1:6] == list(map(str, dependency))
        spare = departures[target] + back * period - departures[source] - minutes
        assert number(row[6]) == spare >= 0
    return report


def audit_with_changes(dependencies):
    """Also edits the list as each row of the what-if table says, and audits the result."""
    for row in rows(audit(dependencies)["What if"])[:-1]:
        at = int(row[0]) - 1
        before, changed, after = dependencies[:at], dependencies[at], dependencies[at + 1 :]
        assert number(row[7]) == period_of(audit(before + after, "--no-what-if"))
        if changed[0] == "aircraft":
            eased = (*changed[:4], changed[4] + 1)
            assert number(row[6]) == period_of(audit(before + [eased] + after, "--no-what-if"))


def random_network(flights, size, most_minutes=300, most_back=3):
    """Only a dependency that leads to a higher number stays within its repetition."""
    network = []
    for _ in range(size):
        source, target = rng.randrange(flights), rng.randrange(flights)
        back = 0 if source < target else rng.randint(1, most_back)
        minutes = rng.randint(0, most_minutes)
        network.append((rng.choice(KINDS), f"F{source}", f"F{target}", minutes, back))
    return network


for _ in range(10):
    audit_with_changes(random_network(30, 150))

# Totals near the limit of 10^18, and at it.
audit_with_changes(random_network(20, 100, most_minutes=10**16, most_back=10**16))
audit([("crew", "a", "a", 10**18, 1), ("crew", "a", "b", 0, 10**18 - 1)])
audit([("aircraft", "a", "b", 10**18 - 1, 0), ("aircraft", "b", "a", 0, 10**18)])

# A large airline's day, and one long rotation.
audit(random_network(2_500, 25_000))
audit([("aircraft", f"F{i}", f"F{(i + 1) % 2_500}", 60 + i, 1) for i in range(2_500)])
