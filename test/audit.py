#!/usr/bin/env python3
"""Audits the printed reports of the built program, $PROGRAM, with Python's exact fractions.

A Case is one run of the program, and `audit` goes through all that it prints, a section at a time.
The checks at the end of this file choose the cases.
"""
import math
import os
import random
import re
import subprocess
from collections import Counter, defaultdict, namedtuple
from dataclasses import dataclass, field, replace
from fractions import Fraction
from functools import cached_property
from graphlib import CycleError, TopologicalSorter

Dependency = namedtuple("Dependency", "kind source target minutes back")

# What an audit finds. `shortest` is the period, on any grid, or else IMPOSSIBLE or NO_CIRCUIT.
Finding = namedtuple("Finding", "shortest outcome")
IMPOSSIBLE = "the network is impossible"
NO_CIRCUIT = "no circuit limits the period"

# Its `outcome` is one of these, or the advice that follows missed slots.
FLOWN = "the timetable can be flown"
DAY_REFUSED = "the day is refused"
TOO_SHORT = "the chosen period is too short"
EMPTY_DAY = "no repetition fits in the day"
OUTCOMES = [IMPOSSIBLE, FLOWN, DAY_REFUSED, TOO_SHORT, EMPTY_DAY]

NO_PERIOD = "No period can keep them all."
LONGER_PERIOD = "A longer period would keep them. Choose one with --period."
CHOOSE_PERIOD = (
    "That's for a timetable that works at any period. Choosing one with --period may help."
)
ADVICE = [NO_PERIOD, LONGER_PERIOD, CHOOSE_PERIOD]

NO_CIRCUIT_OPENING = "No circuit limits the period."
ANY_PERIOD_OPENING = """\
No circuit limits the period, so the timetable works at any period.
The slack shown is the least that each connection can have."""

KINDS = ["aircraft", "crew", "passengers"]
FILLERS = ["", "  \t", "# a comment", "#crew F0 F0 999 0"]

rng = random.Random(1)


# ---- The model. A network maps line numbers to dependencies ----


def flights_in(network):
    return {flight for d in network.values() for flight in (d.source, d.target)}


def edited(network, added=(), dropped=()):
    return {
        line: dependency._replace(back=dependency.back + added.count(line))
        for line, dependency in network.items()
        if line not in dropped
    }


def has_circuit(dependencies):
    sorter = TopologicalSorter()
    for dependency in dependencies:
        sorter.add(dependency.target, dependency.source)
    try:
        sorter.prepare()
    except CycleError:
        return True
    return False


def missed_slots(network, step, period, slots):
    """Delays flights until none leaves too soon. Returns a row for each that's past its slot."""
    times, before = defaultdict(int, slots), None
    while times != before:
        before = dict(times)
        for d in network.values():
            ready = times[d.source] + d.minutes - d.back * period
            times[d.target] = max(times[d.target], ready + -ready % step)
    return [[f, str(minute), str(times[f])] for f, minute in slots.items() if times[f] > minute]


# ---- Running the program ----


@dataclass(frozen=True)
class Case:
    listed: dict
    declared: tuple = ()
    added: tuple = ()
    dropped: tuple = ()
    grid: int = None
    period: int = None
    day: tuple = None  # Its start and its end, in minutes from midnight.
    slots: dict = field(default_factory=dict)
    what_if: bool = True

    @cached_property
    def network(self):
        return edited(self.listed, self.added, self.dropped)

    @property
    def flights(self):
        return set(self.declared) or flights_in(self.listed)

    @property
    def step(self):
        """What each time is a multiple of, or None if times are exact."""
        return self.grid or (1 if self.period else None)


def written(network, declared):
    """The lines between the dependencies declare flights, or are fillers."""
    lines = range(1, max(network) + 2)
    free = [line for line in lines if line not in network]
    words = dict(network)
    for flight in declared:
        words.setdefault(rng.choice(free), ["declare"]).append(flight)
    return "".join(
        " ".join(map(str, words[line])) + rng.choice(["\n", "\r\n", " # 1 2\n"])
        if line in words
        else rng.choice(FILLERS) + "\n"
        for line in lines
    )


def clock(time):
    return f"{int(time) // 60:02}:{int(time) % 60:02}"


def run_program(case):
    options = [f"--add-aircraft={line}" for line in case.added]
    options += [f"--drop={line}" for line in case.dropped]
    random.Random(str(options)).shuffle(options)  # The same changes always get the same order.
    hours = case.day and "-".join(map(clock, case.day))
    given = {"grid": case.grid, "period": case.period, "day": hours}
    options += [f"--{name}={value}" for name, value in given.items() if value]
    options += [f"--slot={flight.swapcase()}={minute}" for flight, minute in case.slots.items()]
    options += [] if case.what_if else ["--no-what-if"]
    command = [os.environ["PROGRAM"], *options]
    listing = written(case.listed, case.declared)
    return subprocess.run(command, input=listing, capture_output=True, text=True)


# ---- Reading a report ----


class Report:
    """Hands out a report's sections from the top, so that none is out of order or goes unread."""

    def __init__(self, text):
        assert text.endswith("\n")
        self.unread = text[:-1].split("\n\n")

    def read(self, opening):
        assert self.unread and self.unread[0].startswith(opening), (opening, self.unread[:1])
        return self.unread.pop(0)

    def peek(self, opening):
        return [section for section in self.unread if section.startswith(opening)]


def rows(section):
    return [re.split(r"  +", line.strip()) for line in section.splitlines()[2:]]


def number(text):
    return sum(map(Fraction, text.split()))


def time_of(minutes, in_hours):
    hours, rest = in_hours.split(":")
    assert number(minutes) == 60 * int(hours) + number(rest) and 0 <= number(rest) < 60
    return number(minutes)


def period_in(text):
    return time_of(*re.search(r"(\d[\d /]*) minutes? \((.*)\)", text).groups())


def lines_of(network, table):
    """Each row has to show its line of the network."""
    for row in table:
        assert row[1:6] == list(map(str, network[int(row[0])]))
    return [int(row[0]) for row in table]


# ---- Auditing each section ----


def audit_preface(case, section):
    summary, *changes = section.splitlines()
    words = re.fullmatch(r"As listed, (.*)\. In this report:", summary)[1]
    opening = f"the shortest period{' on the grid' if case.grid else ''} is "
    shown = period_in(words) if words.startswith(opening) else words
    assert shown == shortest_of(Case(case.listed, grid=case.grid))
    expected = [f"- line {line} has one more aircraft" for line in case.added]
    expected += [f"- line {line} is dropped" for line in case.dropped]
    assert sorted(changes) == sorted(expected)


def audit_circuit(network, table):
    lines = lines_of(network, table)
    assert lines[0] == min(lines) and len(set(lines)) == len(lines)
    steps = [network[line] for line in lines]
    assert all(steps[i - 1].target == step.source for i, step in enumerate(steps))
    return steps


def audit_totals(section, minutes, back):
    assert re.match(f"[^:]*: {minutes:,} minutes? over {back:,} repetitions?\n", section)


def audit_exact_period(network, report):
    """Returns the period and its circuit's lines, once they're seen to rule out a shorter one."""
    period = period_in(report.read("Shortest period: "))
    section = report.read("Critical circuit: ")
    circuit = audit_circuit(network, rows(section))
    minutes, back = sum(step.minutes for step in circuit), sum(step.back for step in circuit)
    audit_totals(section, minutes, back)
    assert period == Fraction(minutes, back)
    return period, lines_of(network, rows(section))


def audit_grid_period(network, grid, report):
    """The same, on a grid."""
    heading = report.read(f"Shortest period on a {grid}-minute grid: ")
    period = period_in(re.fullmatch("[^:]*: (.*)", heading)[1])
    section = report.read("Critical circuit on the grid: ")
    circuit = audit_circuit(network, rows(section))
    rounded = [step.minutes + -step.minutes % grid for step in circuit]
    assert [int(row[6]) for row in rows(section)] == rounded
    minutes, back = sum(rounded), sum(step.back for step in circuit)
    audit_totals(section, minutes, back)
    assert period == grid or (period - grid) * back < minutes
    return period, lines_of(network, rows(section))


def audit_timetable(case, period, report):
    """Audits the slack too, and returns each flight's departure."""
    network, flights, slots, step = case.network, case.flights, case.slots, case.step
    table = rows(report.read("Timetable: "))
    assert sorted(row[0] for row in table) == sorted(flights)
    departures = {flight: time_of(minutes, hours) for flight, minutes, hours in table}
    assert list(departures.values()) == sorted(departures.values())
    assert min(departures.values()) >= 0 if slots else min(departures.values()) == 0
    assert all(departures[flight] == minute for flight, minute in slots.items())
    assert step is None or all(time % step == 0 for time in [period, *departures.values()])

    slacks = rows(report.read("Slack: "))
    assert lines_of(network, slacks) == list(network)
    holds_up = defaultdict(list)
    for (_, source, target, minutes, back), row in zip(network.values(), slacks):
        spare = departures[target] + back * period - departures[source] - minutes
        assert number(row[6]) == spare >= 0
        if spare == 0 or step and spare < step:
            holds_up[source].append(target)

    # A flight can't leave earlier if connections with no slack lead to it from one at minute 0, or
    # at its slot. On a grid, less than one step of slack is as good as none.
    pinned = [flight for flight in flights if departures[flight] == slots.get(flight, 0)]
    for flight in pinned:
        pinned.extend(holds_up.pop(flight, []))
    assert set(pinned) == flights
    return departures


def audit_day(network, departures, period, day, section):
    """Returns the number of repetitions, which it finds by adding one at a time."""
    start, end = day
    count, last = 0, max(departures.values())
    while start + last + count * period <= end and (count + 1) * period <= 1440:
        count += 1
    hours = f"from {clock(start)} to {clock(end)}"
    if count == 0:
        assert section == f"Day: no repetition fits {hours}."
        return 0

    assert re.match(f"Day: {count:,} repetitions? {hours}\n", section)
    assert rows(section) == [
        [flight, " ".join(clock(start + time + i * period) for i in range(count))]
        for flight, time in departures.items()
    ]

    # Counted from the printed times alone, no flight leaves too soon on any day.
    flown = {f: [60 * int(t[:2]) + int(t[3:]) for t in times.split()] for f, times in rows(section)}
    for d in network.values():
        for i, time in enumerate(flown[d.target]):
            days, earlier = divmod(i - d.back, count)
            assert time >= 1440 * days + flown[d.source][earlier] + d.minutes
    return count


def audit_missed(case, period, section):
    """Returns the advice. A period that dwarfs every slot and wait is as good as any."""
    *table, [advice] = rows(section)
    assert sorted(table) == sorted(missed_slots(case.network, case.step, period, case.slots))
    if missed_slots(case.network, case.step, case.step * 10**30, case.slots):
        assert advice == NO_PERIOD
    else:
        assert advice == (LONGER_PERIOD if period else CHOOSE_PERIOD)
    return advice


def audit_schedule(case, shortest, report):
    """Audits all that comes between the circuits and the what-if table, and returns the outcome."""
    if case.period:
        chosen = report.read("Chosen period: ")
        assert period_in(chosen) == case.period
        assert chosen.endswith(" is too short.") == (case.period < shortest)
        if case.period < shortest:
            return TOO_SHORT

    period = case.period or shortest
    if case.slots and missed_slots(case.network, case.step, int(period), case.slots):
        return audit_missed(case, int(period), report.read("Slots can't be kept: "))

    departures = audit_timetable(case, period, report)
    if case.day and not audit_day(case.network, departures, period, case.day, report.read("Day: ")):
        return EMPTY_DAY
    return FLOWN


def audit_what_if(case, critical_lines, report, rows_to_try):
    """Edits the list as some of the table's rows say, and audits each result."""
    on_grid = " on the grid" if case.grid else ""
    table = rows(report.read(f"What if: the shortest period{on_grid}, in minutes,"))[:-1]
    assert lines_of(case.network, table) == critical_lines
    for row in rng.sample(table, min(len(table), rows_to_try)):
        line = int(row[0])
        shown = NO_CIRCUIT if row[7] == "any" else number(row[7])
        assert shown == shortest_by_hand(replace(case, dropped=[*case.dropped, line]))
        if case.listed[line].kind == "aircraft":
            assert number(row[6]) == shortest_by_hand(replace(case, added=[*case.added, line]))
        else:
            assert row[6] == "-"


# ---- Auditing a whole report ----


def audit(case, rows_to_try=math.inf):
    """Runs the program, audits all that it prints, and returns a Finding.

    Each row of the what-if table takes more runs, so a case can ask for just a few, or for none.
    """
    run = run_program(case)
    if case.day and not case.period and not has_circuit(case.network.values()):
        assert (run.returncode, run.stdout) == (2, "") and "--day needs --period" in run.stderr
        return Finding(NO_CIRCUIT, DAY_REFUSED)

    assert run.stderr == "", run.stderr
    report = Report(run.stdout)
    if case.step:
        audit_what_publishing_leaves_alone(case, report)
    if case.added or case.dropped:
        audit_preface(case, report.read("As listed, "))

    found = audit_answer(case, report, rows_to_try)
    assert report.unread == []
    assert run.returncode == {FLOWN: 0, IMPOSSIBLE: 1}.get(found.outcome, 4)
    return found


def audit_answer(case, report, rows_to_try):
    network = case.network
    if has_circuit(dependency for dependency in network.values() if dependency.back == 0):
        circle = audit_circuit(network, rows(report.read("Impossible: "))[:-1])
        assert all(step.back == 0 for step in circle)
        return Finding(IMPOSSIBLE, IMPOSSIBLE)

    if not has_circuit(network.values()):
        opening = report.read("No circuit")
        outcome = audit_schedule(case, 0, report)
        suits_any_period = outcome == FLOWN and not case.period
        assert opening == (ANY_PERIOD_OPENING if suits_any_period else NO_CIRCUIT_OPENING)
        return Finding(NO_CIRCUIT, outcome)

    shortest, critical_lines = audit_exact_period(network, report)
    if case.grid:
        shortest, critical_lines = audit_grid_period(network, case.grid, report)
    outcome = audit_schedule(case, shortest, report)
    if case.what_if:
        audit_what_if(case, critical_lines, report, rows_to_try)
    return Finding(shortest, outcome)


def audit_what_publishing_leaves_alone(case, report):
    """These sections are word for word those of a run with no grid, period, day or slots."""
    plain = Report(run_program(replace(case, grid=None, period=None, day=None, slots={})).stdout)
    openings = ["Impossible: ", "Shortest period: ", "Critical circuit: "]
    openings += [] if case.grid else ["As listed, ", "What if: "]
    for opening in openings:
        assert report.peek(opening) == plain.peek(opening)


def shortest_of(case):
    return audit(replace(case, what_if=False)).shortest


def shortest_by_hand(case):
    """Edits the list itself. One that's empty or over the limit can only come from the options."""
    network = case.network
    if network and sum(dependency.back for dependency in network.values()) <= 10**18:
        return shortest_of(Case(network, grid=case.grid))
    return shortest_of(Case(case.listed, added=case.added, dropped=case.dropped, grid=case.grid))


# ---- Drawing cases ----


def numbered(dependencies):
    """Leaves some lines free, so that a dependency's line isn't its position."""
    lines = sorted(rng.sample(range(1, 2 * len(dependencies) + 2), len(dependencies)))
    return {line: Dependency(*dependency) for line, dependency in zip(lines, dependencies)}


def random_network(flights, size, most_minutes=300, least_back=1, most_back=3):
    """A dependency that leads to a higher number stays within its repetition."""
    network = []
    for _ in range(size):
        source, target = rng.randrange(flights), rng.randrange(flights)
        back = 0 if source < target else rng.randint(least_back, most_back)
        minutes = rng.randint(0, most_minutes)
        network.append((rng.choice(KINDS), f"F{source}", f"F{target}", minutes, back))
    return numbered(network)


def without_circuits(network):
    forward = [d for d in network.values() if d.back == 0]
    return numbered([d._replace(back=rng.randint(0, 3)) for d in forward])


def with_stops(network):
    """Turns each dependency into an unbranched stretch, and shuffles the list."""
    legs = []
    for line, d in network.items():
        stops = [d.source, *(f"S{line}-{i}" for i in range(rng.randint(0, 8))), d.target]
        for source, target in zip(stops, stops[1:]):
            legs.append((rng.choice(KINDS), source, target, rng.randint(0, 300), d.back))
    rng.shuffle(legs)
    return numbered(legs)


def largest_rotation():
    """Both of its columns are at the limit of 10^18, or next to it."""
    return numbered([("aircraft", "a", "b", 10**18 - 1, 0), ("aircraft", "b", "a", 0, 10**18)])


def with_random_changes(network, most):
    """The same line may be drawn more than once, and for both options."""
    aircraft = [line for line, dependency in network.items() if dependency.kind == "aircraft"]
    added = rng.choices(aircraft, k=rng.randint(0, most)) if aircraft else []
    return Case(network, added=added, dropped=rng.choices(list(network), k=rng.randint(0, most)))


def random_case_to_publish(slot_count=0):
    small = random_network(5, rng.randint(1, 9), most_minutes=rng.choice([9, 200]), least_back=0)
    grid = rng.choice([None, None, 1, 5, 7, 15, 60, 1440])
    step = grid or 1
    steps = rng.randint(1, rng.choice([10, 100, 400]) // step + 1)
    period = steps * step if not grid or rng.random() < 0.5 else None
    start = step * rng.randint(0, 600 // step)
    day = rng.choice([None, (start, 1439), (start, rng.randint(start + 1, 1439))])
    flights = rng.choices(sorted(flights_in(small)), k=slot_count)
    slots = {f: step * rng.randint(0, rng.choice([20, 400, 10080]) // step) for f in flights}
    changed = with_random_changes(small, most=rng.choice([1, 1, 1, 2]))
    return replace(changed, grid=grid, period=period, day=day, slots=slots)


def random_slot_with_no_circuit():
    network = without_circuits(random_network(5, 20))
    flight = rng.choice(sorted(flights_in(network)))
    return Case(network, grid=5, slots={flight: 5 * rng.randint(0, 60)})


# ---- The checks ----


def check_each_shape_of_network():
    for _ in range(10):
        audit(Case(random_network(30, 150)))
        audit(Case(random_network(30, 60, most_minutes=2)))  # Many circuits tie.
        audit(Case(with_stops(random_network(4, 8))))
        audit(with_random_changes(random_network(30, 60), most=3))
        assert audit(Case(without_circuits(random_network(30, 150)))).shortest == NO_CIRCUIT
        assert audit(Case(random_network(30, 150, least_back=0, most_back=1))).outcome == IMPOSSIBLE


def check_changes_that_lead_to_another_kind_of_answer():
    """That's common in a small network. Each way has to be met."""
    ways = Counter()
    for _ in range(500):
        small = random_network(4, rng.randint(1, 7), least_back=0)
        answers = audit(Case(small)).shortest, audit(with_random_changes(small, most=3)).shortest
        ways[tuple("a period" if isinstance(found, Fraction) else found for found in answers)] += 1
    assert len(ways) == 6 and min(ways.values()) >= 10, ways


def audit_declared(network, rows_to_try=math.inf):
    """Each what-if figure is compared with the period of an edited list that declares nothing."""
    declared = [*sorted(flights_in(network)), "Spare", "Spare"]
    rng.shuffle(declared)
    found = audit(Case(network, declared=declared), rows_to_try)
    assert found.shortest == shortest_of(Case(network))


def check_declarations():
    """They reorder the timetable's rows, and change no figure, even where circuits tie."""
    for _ in range(100):
        audit_declared(random_network(6, 10, most_minutes=2))
        audit_declared(random_network(4, rng.randint(1, 7), least_back=0))


def audit_and_count_outcomes(cases, expected):
    """Each expected outcome has to be met ten times, and no other."""
    outcomes = Counter(audit(case, rows_to_try=2).outcome for case in cases)
    assert set(outcomes) == set(expected) and min(outcomes.values()) >= 10, outcomes


def check_every_mix_of_grid_period_day_and_changes():
    audit_and_count_outcomes([random_case_to_publish() for _ in range(600)], OUTCOMES)


def check_every_mix_with_slots():
    cases = [random_case_to_publish(slot_count=rng.randint(1, 3)) for _ in range(1500)]

    # Those seldom have a grid alone, no circuit, and a slot that only a chosen period can keep.
    cases += [random_slot_with_no_circuit() for _ in range(60)]
    audit_and_count_outcomes(cases, OUTCOMES + ADVICE)


def check_the_largest_totals():
    """These are near the limit of 10^18, at it, and past it by added aircraft."""
    largest = largest_rotation()
    audit(Case(random_network(20, 100, most_minutes=10**16, most_back=10**16)))
    audit(Case(numbered([("crew", "a", "a", 10**18, 1), ("crew", "a", "b", 0, 10**18 - 1)])))
    audit(Case(largest))
    audit(Case(largest, added=2 * list(largest)))


def check_the_largest_totals_with_options():
    """Rounding takes them past 10^18, and the longest period multiplies the longest reach."""
    largest = largest_rotation()
    audit(Case(largest, grid=1440, added=list(largest)))
    audit(Case(largest, period=10**18, day=(0, 1439)))
    audit(Case(numbered([("aircraft", "a", "a", 10**18, 1)]), grid=1439))
    audit(Case(random_network(20, 100, 10**16, most_back=10**16), grid=1000, period=10**18))
    assert audit(Case(largest, grid=1440, slots={"a": 10080})).outcome == FLOWN
    assert audit(Case(largest, period=10**18, slots={"b": 10080})).outcome == NO_PERIOD


def check_one_long_rotation():
    rotation = [("aircraft", f"F{i}", f"F{(i + 1) % 2_500}", 60 + i, 1) for i in range(2_500)]
    audit(Case(numbered(rotation)), rows_to_try=5)


def check_a_large_airline():
    audit(Case(random_network(2_500, 25_000)), rows_to_try=2)
    audit_declared(random_network(2_500, 25_000), rows_to_try=2)


def check_a_large_airline_with_options():
    large = random_network(2_500, 25_000, most_minutes=20)
    assert audit(Case(large, grid=5, day=(0, 1439)), rows_to_try=1).outcome == FLOWN
    assert audit(Case(large, period=600, day=(360, 1320)), rows_to_try=0).outcome == FLOWN
    assert audit(Case(large, period=600, slots={"F1000": 10080}), rows_to_try=0).outcome == FLOWN
    everywhere = dict.fromkeys(sorted(flights_in(large)), 60)
    assert audit(Case(large, grid=5, slots=everywhere), rows_to_try=0).outcome == NO_PERIOD


if __name__ == "__main__":
    check_each_shape_of_network()
    check_changes_that_lead_to_another_kind_of_answer()
    check_declarations()
    check_every_mix_of_grid_period_day_and_changes()
    check_every_mix_with_slots()
    check_the_largest_totals()
    check_the_largest_totals_with_options()
    check_one_long_rotation()
    check_a_large_airline()
    check_a_large_airline_with_options()
