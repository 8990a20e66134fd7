#!/usr/bin/env python3
"""Audits the printed reports of the built program, $PROGRAM, with Python's exact fractions."""
import os
import random
import re
import subprocess
from collections import Counter, defaultdict, namedtuple
from fractions import Fraction
from graphlib import CycleError, TopologicalSorter

Dependency = namedtuple("Dependency", "kind source target minutes back")

KINDS = ["aircraft", "crew", "passengers"]
FILLERS = ["", "  \t", "# a comment", "#crew F0 F0 999 0"]

# An audit finds one of these, or else a period.
IMPOSSIBLE = "the network is impossible"
NO_CIRCUIT = "no circuit limits the period"

# One of these follows the table of missed slots.
NO_PERIOD = "No period can keep them all."
LONGER_PERIOD = "A longer period would keep them. Choose one with --period."
CHOOSE_PERIOD = (
    "That's for a timetable that works at any period. Choosing one with --period may help."
)

rng = random.Random(1)


def written(network, declared):
    """A network maps line numbers to dependencies. The lines between declare, or are fillers."""
    lines = range(1, max(network) + 2)
    free = [line for line in lines if line not in network]
    words = dict(network)
    for flight in declared:
        words.setdefault(rng.choice(free), ["declare"]).append(flight)
    return "".join(
        " ".join(map(str, words[line])) + rng.choice(["\n", "\r\n", " # 1 2\n"])
        if line in words
        else rng.choice(FILLERS) + "\n"
        for line in lines
    )


def flights_in(network):
    return {flight for d in network.values() for flight in (d.source, d.target)}


def edited(network, added=(), dropped=()):
    return {
        line: dependency._replace(back=dependency.back + added.count(line))
        for line, dependency in network.items()
        if line not in dropped
    }


def has_circuit(dependencies):
    sorter = TopologicalSorter()
    for dependency in dependencies:
        sorter.add(dependency.target, dependency.source)
    try:
        sorter.prepare()
    except CycleError:
        return True
    return False


def rows(section):
    return [re.split(r"  +", line.strip()) for line in section.splitlines()[2:]]


def number(text):
    return sum(map(Fraction, text.split()))


def time_of(minutes, clock):
    hours, rest = clock.split(":")
    assert number(minutes) == 60 * int(hours) + number(rest) and 0 <= number(rest) < 60
    return number(minutes)


def period_in(text):
    return time_of(*re.search(r"(\d[\d /]*) minutes? \((.*)\)", text).groups())


def lines_of(network, table):
    """Each row has to show its line of the network."""
    for row in table:
        assert row[1:6] == list(map(str, network[int(row[0])]))
    return [int(row[0]) for row in table]


def audit_circuit(network, table):
    lines = lines_of(network, table)
    assert lines[0] == min(lines) and len(set(lines)) == len(lines)
    steps = [network[line] for line in lines]
    assert all(steps[i - 1].target == step.source for i, step in enumerate(steps))
    return steps


def audit_timetable(flights, network, period, report, grid=None, slots={}):
    table = rows(report["Timetable"])
    assert sorted(row[0] for row in table) == sorted(flights)
    departures = {flight: time_of(minutes, clock) for flight, minutes, clock in table}
    assert list(departures.values()) == sorted(departures.values())
    assert min(departures.values()) >= 0 if slots else min(departures.values()) == 0
    assert all(departures[flight] == minute for flight, minute in slots.items())
    assert grid is None or all(time % grid == 0 for time in [period, *departures.values()])

    slacks = rows(report["Slack"])
    assert lines_of(network, slacks) == list(network)
    holds_up = defaultdict(list)
    for (_, source, target, minutes, back), row in zip(network.values(), slacks):
        spare = departures[target] + back * period - departures[source] - minutes
        assert number(row[6]) == spare >= 0
        if spare == 0 or grid and spare < grid:
            holds_up[source].append(target)

    # A flight can't leave earlier if connections with no slack lead to it from one at minute 0, or
    # at its slot. On a grid, less than one step of slack is as good as none.
    pinned = [flight for flight in flights if departures[flight] == slots.get(flight, 0)]
    for flight in pinned:
        pinned.extend(holds_up.pop(flight, []))
    assert set(pinned) == flights
    return departures


def audit_answer(flights, network, report):
    if has_circuit(dependency for dependency in network.values() if dependency.back == 0):
        assert list(report) == ["Impossible"]
        circle = audit_circuit(network, rows(report["Impossible"])[:-1])
        assert all(step.back == 0 for step in circle)
        return IMPOSSIBLE

    if not has_circuit(network.values()):
        assert list(report) == ["No circuit limits the period", "Timetable", "Slack"]
        audit_timetable(flights, network, 0, report)
        return NO_CIRCUIT

    circuit = audit_circuit(network, rows(report["Critical circuit"]))
    minutes, back = sum(step.minutes for step in circuit), sum(step.back for step in circuit)
    heading = f"Critical circuit: {minutes:,} minutes? over {back:,} repetitions?\n"
    assert re.match(heading, report["Critical circuit"])
    period = period_in(report["Shortest period"])
    assert period == Fraction(minutes, back)
    audit_timetable(flights, network, period, report)
    return period


def audit_by_hand(listed, added, dropped):
    """Audits the edited list. One that's empty or over the limit can only come from the options."""
    network = edited(listed, added, dropped)
    if network and sum(dependency.back for dependency in network.values()) <= 10**18:
        return audit(network, what_if=False)
    return audit(listed, added, dropped, what_if=False)


def audit_what_if(listed, added, dropped, report, most_rows):
    """Edits the list as each row of the table says, and audits the result."""
    network = edited(listed, added, dropped)
    table = rows(report["What if"])[:-1]
    assert lines_of(network, table) == lines_of(network, rows(report["Critical circuit"]))
    for row in rng.sample(table, min(len(table), most_rows or len(table))):
        line = int(row[0])
        shown = NO_CIRCUIT if row[7] == "any" else number(row[7])
        assert shown == audit_by_hand(listed, added, [*dropped, line])
        if network[line].kind == "aircraft":
            assert number(row[6]) == audit_by_hand(listed, [*added, line], dropped)
        else:
            assert row[6] == "-"


def audit_preface(listed, added, dropped, preface):
    summary, *changes = preface.splitlines()
    words = re.fullmatch(r"As listed, (.*)\. In this report:", summary)[1]
    shown = period_in(words) if words.startswith("the shortest period is ") else words
    assert shown == audit(listed, what_if=False)
    expected = [f"- line {line} has one more aircraft" for line in added]
    expected += [f"- line {line} is dropped" for line in dropped]
    assert sorted(changes) == sorted(expected)


def run_program(listed, added=(), dropped=(), others=(), declared=()):
    options = [f"--add-aircraft={line}" for line in added] + [f"--drop={line}" for line in dropped]
    rng.shuffle(options)
    command = [os.environ["PROGRAM"], *options, *others]
    return subprocess.run(command, input=written(listed, declared), capture_output=True, text=True)


def audit(listed, added=(), dropped=(), what_if=True, most_rows=None, declared=()):
    """Runs the program, audits all that it prints, and returns what it found."""
    run = run_program(listed, added, dropped, [] if what_if else ["--no-what-if"], declared)
    assert run.stderr == "", run.stderr

    sections = run.stdout.split("\n\n")
    if added or dropped:
        audit_preface(listed, added, dropped, sections.pop(0))
    report = {re.match(r"[^:,]*", section)[0]: section for section in sections}

    flights = set(declared) or flights_in(listed)
    network = edited(listed, added, dropped)
    found = audit_answer(flights, network, report)
    assert run.returncode == (1 if found == IMPOSSIBLE else 0)
    assert ("What if" in report) == (what_if and "Critical circuit" in report)
    if "What if" in report:
        audit_what_if(listed, added, dropped, report, most_rows)
    return found


def audit_grid_circuit(network, grid, heading, section):
    """Returns the period on the grid, once this circuit is seen to rule out any shorter one."""
    circuit = audit_circuit(network, rows(section))
    rounded = [step.minutes + -step.minutes % grid for step in circuit]
    assert [int(row[6]) for row in rows(section)] == rounded
    minutes, back = sum(rounded), sum(step.back for step in circuit)
    totals = f"Critical circuit on the grid: {minutes:,} minutes? over {back:,} repetitions?\n"
    assert re.match(totals, section)
    period = period_in(re.fullmatch(f"Shortest period on a {grid}-minute grid: (.*)", heading)[1])
    assert period == grid or (period - grid) * back < minutes
    return period


def clock(time):
    return f"{int(time) // 60:02}:{int(time) % 60:02}"


def audit_day(network, departures, period, day, section):
    """Returns the number of repetitions, which it finds by adding one at a time."""
    start, end = day
    count, last = 0, max(departures.values())
    while start + last + count * period <= end and (count + 1) * period <= 1440:
        count += 1
    hours = f"from {clock(start)} to {clock(end)}"
    if count == 0:
        assert section == f"Day: no repetition fits {hours}."
        return 0

    assert re.match(f"Day: {count:,} repetitions? {hours}\n", section)
    assert rows(section) == [
        [flight, " ".join(clock(start + time + i * period) for i in range(count))]
        for flight, time in departures.items()
    ]

    # Counted from the printed times alone, no flight leaves too soon on any day.
    flown = {f: [60 * int(t[:2]) + int(t[3:]) for t in times.split()] for f, times in rows(section)}
    for d in network.values():
        for i, time in enumerate(flown[d.target]):
            days, earlier = divmod(i - d.back, count)
            assert time >= 1440 * days + flown[d.source][earlier] + d.minutes
    return count


def shortest_on_grid(listed, added, dropped, grid):
    return audit_published(listed, grid, added=added, dropped=dropped, most_rows=0)[0]


def audit_grid_what_if(listed, added, dropped, grid, lines, section, most_rows):
    network = edited(listed, added, dropped)
    assert section.startswith("What if: the shortest period on the grid, in minutes,")
    table = rows(section)[:-1]
    assert lines_of(network, table) == lines
    for row in rng.sample(table, min(len(table), most_rows)):
        line = int(row[0])
        shown = NO_CIRCUIT if row[7] == "any" else number(row[7])
        assert shown == shortest_on_grid(listed, added, [*dropped, line], grid)
        if network[line].kind == "aircraft":
            assert number(row[6]) == shortest_on_grid(listed, [*added, line], dropped, grid)
        else:
            assert row[6] == "-"


def missed_slots(network, step, period, slots):
    """Delays flights until none leaves too soon. Returns a row for each that's past its slot."""
    times, before = defaultdict(int, slots), None
    while times != before:
        before = dict(times)
        for d in network.values():
            ready = times[d.source] + d.minutes - d.back * period
            times[d.target] = max(times[d.target], ready + -ready % step)
    return [[f, str(minute), str(times[f])] for f, minute in slots.items() if times[f] > minute]


def audit_missed(network, step, period, slots, section):
    """Returns the advice. A period that dwarfs every slot and wait is as good as any."""
    assert section.startswith("Slots can't be kept: ")
    *table, [advice] = rows(section)
    assert sorted(table) == sorted(missed_slots(network, step, period, slots))
    if missed_slots(network, step, step * 10**30, slots):
        assert advice == NO_PERIOD
    else:
        assert advice == (LONGER_PERIOD if period else CHOOSE_PERIOD)
    return advice


def audit_published(
    listed, grid=None, period=None, day=None, added=(), dropped=(), most_rows=2, slots={}
):
    """Audits what these options change in a report. Returns the shortest period and the outcome."""
    hours = day and f"{clock(day[0])}-{clock(day[1])}"
    given = {"grid": grid, "period": period, "day": hours}
    options = [f"--{name}={value}" for name, value in given.items() if value]
    options += [f"--slot={flight.swapcase()}={minute}" for flight, minute in slots.items()]
    run = run_program(listed, added, dropped, options)
    plain = run_program(listed, added, dropped)
    network = edited(listed, added, dropped)
    if plain.returncode == 1:
        assert (run.returncode, run.stderr) == (1, "")
        assert run.stdout.split("\n\n")[-1] == plain.stdout.split("\n\n")[-1]
        return IMPOSSIBLE, "impossible"
    if day and not period and not has_circuit(network.values()):
        assert (run.returncode, run.stdout) == (2, "") and "--day needs --period" in run.stderr
        return NO_CIRCUIT, "refused"

    assert run.stderr == "", run.stderr
    sections, usual = (r.stdout.rstrip("\n").split("\n\n") for r in (run, plain))
    if added or dropped:
        summary, usual_summary = sections.pop(0).splitlines()[0], usual.pop(0).splitlines()[0]
        if not grid or "shortest period" not in usual_summary:
            assert summary == usual_summary
        elif most_rows:
            assert summary.startswith("As listed, the shortest period on the grid is ")
            assert period_in(summary) == shortest_on_grid(listed, (), (), grid)

    if has_circuit(network.values()):
        assert [sections.pop(0), sections.pop(0)] == usual[:2]
        shortest, what_if = period_in(usual[0]), sections.pop()
        if grid:
            lines = lines_of(network, rows(sections[1]))
            shortest = audit_grid_circuit(network, grid, sections.pop(0), sections.pop(0))
            audit_grid_what_if(listed, added, dropped, grid, lines, what_if, most_rows)
        else:
            assert what_if == usual[-1]
    else:
        is_brief = period or missed_slots(network, grid, 0, slots)
        assert sections.pop(0) == ("No circuit limits the period." if is_brief else usual[0])
        shortest = 0

    outcome, used = "published", period or shortest
    if period:
        chosen = sections.pop(0)
        assert chosen.startswith("Chosen period: ") and period_in(chosen) == period
        assert chosen.endswith(" is too short.") == (period < shortest)
    if period and period < shortest:
        outcome = "too short"
    elif slots and missed_slots(network, grid or 1, int(used), slots):
        outcome = audit_missed(network, grid or 1, int(used), slots, sections.pop(0))
    else:
        report = {"Timetable": sections.pop(0), "Slack": sections.pop(0)}
        departures = audit_timetable(flights_in(listed), network, used, report, grid or 1, slots)
        if day and not audit_day(network, departures, used, day, sections.pop(0)):
            outcome = "no repetition"
    assert sections == [] and run.returncode == (0 if outcome == "published" else 4)
    return shortest if has_circuit(network.values()) else NO_CIRCUIT, outcome


def numbered(dependencies):
    """Leaves some lines free, so that a dependency's line isn't its position."""
    lines = sorted(rng.sample(range(1, 2 * len(dependencies) + 2), len(dependencies)))
    return {line: Dependency(*dependency) for line, dependency in zip(lines, dependencies)}


def random_network(flights, size, most_minutes=300, least_back=1, most_back=3):
    """A dependency that leads to a higher number stays within its repetition."""
    network = []
    for _ in range(size):
        source, target = rng.randrange(flights), rng.randrange(flights)
        back = 0 if source < target else rng.randint(least_back, most_back)
        minutes = rng.randint(0, most_minutes)
        network.append((rng.choice(KINDS), f"F{source}", f"F{target}", minutes, back))
    return numbered(network)


def without_circuits(network):
    forward = [d for d in network.values() if d.back == 0]
    return numbered([d._replace(back=rng.randint(0, 3)) for d in forward])


def with_stops(network):
    """Turns each dependency into an unbranched stretch, and shuffles the list."""
    legs = []
    for line, d in network.items():
        stops = [d.source, *(f"S{line}-{i}" for i in range(rng.randint(0, 8))), d.target]
        for source, target in zip(stops, stops[1:]):
            legs.append((rng.choice(KINDS), source, target, rng.randint(0, 300), d.back))
    rng.shuffle(legs)
    return numbered(legs)


def audit_random_changes(network):
    """The same line may be drawn more than once, and for both options."""
    aircraft = [line for line, dependency in network.items() if dependency.kind == "aircraft"]
    added = rng.choices(aircraft, k=rng.randint(0, 3)) if aircraft else []
    return audit(network, added, dropped=rng.choices(list(network), k=rng.randint(0, 3)))


def audit_random_options(slot_count=0):
    small = random_network(5, rng.randint(1, 9), most_minutes=rng.choice([9, 200]), least_back=0)
    grid = rng.choice([None, None, 1, 5, 7, 15, 60, 1440])
    step = grid or 1
    steps = rng.randint(1, rng.choice([10, 100, 400]) // step + 1)
    period = steps * step if not grid or rng.random() < 0.5 else None
    start = step * rng.randint(0, 600 // step)
    day = rng.choice([None, (start, 1439), (start, rng.randint(start + 1, 1439))])
    aircraft = [line for line, dependency in small.items() if dependency.kind == "aircraft"]
    added = rng.choices(aircraft, k=rng.randint(0, 1)) if aircraft else []
    dropped = rng.choices(list(small), k=rng.randint(0, 1))
    flights = rng.choices(sorted(flights_in(small)), k=slot_count)
    slots = {f: step * rng.randint(0, rng.choice([20, 400, 10080]) // step) for f in flights}
    return audit_published(small, grid, period, day, added, dropped, slots=slots)[1]


def audit_random_slot_with_no_circuit():
    network = without_circuits(random_network(5, 20))
    slots = {rng.choice(sorted(flights_in(network))): 5 * rng.randint(0, 60)}
    return audit_published(network, grid=5, slots=slots)[1]


def audit_declared(network, most_rows=None):
    """Each what-if figure is compared with the period of an edited list that declares nothing."""
    declared = [*sorted(flights_in(network)), "Spare", "Spare"]
    rng.shuffle(declared)
    assert audit(network, most_rows=most_rows, declared=declared) == audit(network, what_if=False)


def largest_rotation():
    """Both of its columns are at the limit of 10^18, or next to it."""
    return numbered([("aircraft", "a", "b", 10**18 - 1, 0), ("aircraft", "b", "a", 0, 10**18)])


def check_each_shape_of_network():
    for _ in range(10):
        audit(random_network(30, 150))
        audit(random_network(30, 60, most_minutes=2))  # Many circuits tie.
        audit(with_stops(random_network(4, 8)))
        audit_random_changes(random_network(30, 60))
        assert audit(without_circuits(random_network(30, 150))) == NO_CIRCUIT
        assert audit(random_network(30, 150, least_back=0, most_back=1)) == IMPOSSIBLE


def check_changes_that_lead_to_another_kind_of_answer():
    """That's common in a small network. Each way has to be met."""
    ways = Counter()
    for _ in range(500):
        small = random_network(4, rng.randint(1, 7), least_back=0)
        answers = audit(small), audit_random_changes(small)
        ways[tuple("a period" if isinstance(found, Fraction) else found for found in answers)] += 1
    assert len(ways) == 6 and min(ways.values()) >= 10, ways


def check_declarations():
    """They reorder the timetable's rows, and change no figure, even where circuits tie."""
    for _ in range(100):
        audit_declared(random_network(6, 10, most_minutes=2))
        audit_declared(random_network(4, rng.randint(1, 7), least_back=0))


def check_every_mix_of_grid_period_day_and_changes():
    outcomes = Counter(audit_random_options() for _ in range(600))
    assert len(outcomes) == 5 and min(outcomes.values()) >= 10, outcomes


def check_every_mix_with_slots():
    outcomes = Counter(audit_random_options(slot_count=rng.randint(1, 3)) for _ in range(1500))

    # Those draws seldom have a grid alone, no circuit, and a slot that only a period can keep.
    outcomes.update(audit_random_slot_with_no_circuit() for _ in range(60))
    assert len(outcomes) == 8 and min(outcomes.values()) >= 10, outcomes


def check_the_largest_totals():
    """These are near the limit of 10^18, at it, and past it by added aircraft."""
    largest = largest_rotation()
    audit(random_network(20, 100, most_minutes=10**16, most_back=10**16))
    audit(numbered([("crew", "a", "a", 10**18, 1), ("crew", "a", "b", 0, 10**18 - 1)]))
    audit(largest)
    audit(largest, added=2 * list(largest))


def check_the_largest_totals_with_options():
    """Rounding takes them past 10^18, and the longest period multiplies the longest reach."""
    largest = largest_rotation()
    audit_published(largest, grid=1440, added=list(largest))
    audit_published(largest, period=10**18, day=(0, 1439))
    audit_published(numbered([("aircraft", "a", "a", 10**18, 1)]), grid=1439)
    audit_published(random_network(20, 100, 10**16, most_back=10**16), grid=1000, period=10**18)
    assert audit_published(largest, grid=1440, slots={"a": 10080})[1] == "published"
    assert audit_published(largest, period=10**18, slots={"b": 10080})[1] == NO_PERIOD


def check_one_long_rotation():
    rotation = [("aircraft", f"F{i}", f"F{(i + 1) % 2_500}", 60 + i, 1) for i in range(2_500)]
    audit(numbered(rotation), most_rows=5)


def check_a_large_airline():
    audit(random_network(2_500, 25_000), most_rows=2)
    audit_declared(random_network(2_500, 25_000), most_rows=2)


def check_a_large_airline_with_options():
    large = random_network(2_500, 25_000, most_minutes=20)
    assert audit_published(large, grid=5, day=(0, 1439), most_rows=1)[1] == "published"
    assert audit_published(large, period=600, day=(360, 1320))[1] == "published"
    assert audit_published(large, period=600, slots={"F1000": 10080})[1] == "published"
    everywhere = dict.fromkeys(sorted(flights_in(large)), 60)
    assert audit_published(large, grid=5, most_rows=0, slots=everywhere)[1] == NO_PERIOD


if __name__ == "__main__":
    check_each_shape_of_network()
    check_changes_that_lead_to_another_kind_of_answer()
    check_declarations()
    check_every_mix_of_grid_period_day_and_changes()
    check_every_mix_with_slots()
    check_the_largest_totals()
    check_the_largest_totals_with_options()
    check_one_long_rotation()
    check_a_large_airline()
    check_a_large_airline_with_options()
