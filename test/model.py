#!/usr/bin/env python3
# Compares the built program, $PROGRAM, with a plain model in exact fractions, on random workbooks,
# first without printed answers, then with some, and then with those corrected.
# Each workbook is also run with --scale.
# Then it runs the largest trailer, and far more exercises and pallets than a school would have.
import collections
import itertools
import json
import math
import os
import random
import re
import subprocess
from fractions import Fraction

GROUPS = ["steer_lb", "drive_lb", "trailer_lb"]
ORDINARY_CASES = 1000

Book = collections.namedtuple("Book", "rigs limits exercises")


def run(book, *options):
    with open("book.json", "w") as file:
        json.dump(book._asdict(), file)
    command = [os.environ["PROGRAM"], "--holes", "--compare", "book.json", *options]
    return subprocess.run(command, stdout=subprocess.PIPE, text=True)


def checked_answers(book, to_correct=0):
    """Runs a workbook with and without --scale, and checks that line, the count and the exit code.
    Returns each exercise's part of the plain key, without its commas."""
    key = run(book)
    check_count(key, len(book.exercises), to_correct)
    check_scale_lines(key, run(book, "--scale"))
    return key.stdout.replace(",", "").split("\n\n")[:-1]


def check_count(key, exercises, to_correct):
    *answers, summary = key.stdout.replace(",", "").split("\n\n")
    assert key.returncode == (1 if to_correct else 0), key.returncode
    assert len(answers) == exercises
    counted = rf"{exercises} exercises? {to_correct} printed answers? to correct"
    assert re.match(counted, summary), summary


def check_scale_lines(key, scaled):
    """--scale adds the model's line to each exercise, and changes nothing else."""
    assert scaled.returncode == key.returncode, scaled.returncode
    *pages, last = key.stdout.split("\n\n")
    for page, wanted in zip(scaled.stdout.split("\n\n"), [*map(with_scale, pages), last], strict=True):
        assert page == wanted, f"{page}\nshould be\n{wanted}"


def nearest_step(weight):
    return 20 * math.floor(Fraction(weight, 20) + Fraction(1, 2))


def on_the_scale(loads):
    """Tries every ticket nearby that adds up. The closest wins, then the heaviest in front."""
    near = ([nearest_step(load) + change for change in (20, 0, -20)] for load in loads)
    gross = nearest_step(sum(loads))
    tickets = [ticket for ticket in itertools.product(*near) if sum(ticket) == gross]
    best = min(tickets, key=lambda ticket: sum(abs(a - b) for a, b in zip(ticket, loads)))
    return [*best, gross]


def table_of(page):
    """Returns the words of the steer, drive, trailer and gross rows, and the three axle loads."""
    rows = [line.replace(",", "").split() for line in page.split("\n")[2:6]]
    return rows, [int(row[1]) for row in rows[:3]]


def across_limits(rows, ticket):
    """Returns each weight that the ticket puts across its limit, and whether it's over in the key."""
    return [(row[0], "over" in row) for row, weight in zip(rows, ticket)
            if "limit" in row and (weight > int(row[4])) != ("over" in row)]


def with_scale(page):
    """Adds the scale's line to an exercise's part of the key, going by the table that it shows."""
    rows, loads = table_of(page)
    ticket = on_the_scale(loads)
    across = across_limits(rows, ticket)
    line = "  On the scale: steer {:,}, drive {:,}, trailer {:,}, gross {:,}".format(*ticket)
    if across:
        line += f" (on the wrong side of the limit: {', '.join(name for name, _ in across)})"
    return page.replace("  Old calculation", line + "\n  Old calculation")


def exact_loads(rig, pallets, span):
    tractor, trailer = rig["tractor"], rig["trailer"]
    steer, drive, rear = tractor["steer_lb"], tractor["drive_lb"], trailer["slider"]["weight_lb"]
    body = {"weight_lb": trailer["body_lb"], "center_in": trailer["body_center_in"]}
    for item in pallets + [body]:
        to_rear = item["weight_lb"] * Fraction(item["center_in"] - trailer["kingpin_in"], span)
        to_kingpin = item["weight_lb"] - to_rear
        to_steer = to_kingpin * Fraction(tractor["fifth_wheel_in"], tractor["wheelbase_in"])
        steer, drive, rear = steer + to_steer, drive + to_kingpin - to_steer, rear + to_rear
    return steer, drive, rear


def rounded(exact):
    """The rule in NOTES.md. The tractor's own weight is whole, so it can't affect rounding."""
    steer, on_tractor = (math.floor(load + Fraction(1, 2)) for load in (exact[0], sum(exact[:2])))
    return [steer, on_tractor - steer, sum(exact) - on_tractor]


def given_loads(rig, exercise):
    slider = rig["trailer"]["slider"]
    span = slider["first_hole_in"] + (exercise["hole"] - 1) * slider["spacing_in"]
    return rounded(exact_loads(rig, exercise["pallets"], span))


def named(loads):
    return "steer {} drive {} trailer {}".format(*loads)


def listed(holes):
    firsts = sorted(hole for hole in set(holes) if hole - 1 not in holes)
    lasts = sorted(hole for hole in set(holes) if hole + 1 not in holes)
    return " ".join(f"{a}" if a == b else f"{a} to {b}" for a, b in zip(firsts, lasts)) or "none"


def check_answer(answer, rig, limits, exercise):
    """Checks all but the corrections, and returns the right answers and the old loads."""
    slider = rig["trailer"]["slider"]
    tractor_lb = rig["tractor"]["steer_lb"] + rig["tractor"]["drive_lb"]
    rows = re.findall(r"^ +(\d+) +(\d+) +(-?\d+) +(-?\d+) +(-?\d+)  (.*)$", answer, re.M)
    assert len(rows) == slider["holes"], answer
    workable, in_hole = [], {}
    for at, row in enumerate(rows):
        hole, span, *loads = map(int, row[:5])
        assert (hole, span) == (at + 1, slider["first_hole_in"] + at * slider["spacing_in"]), answer
        exact = exact_loads(rig, exercise["pallets"], span)
        assert sum(loads) == sum(exact), answer
        assert all(math.floor(e) <= load <= math.ceil(e) for load, e in zip(loads, exact)), answer
        assert loads == rounded(exact), answer

        values = dict(zip(GROUPS, loads), gross_lb=sum(loads), span_in=span)
        stands = min(loads) >= 0 and loads[0] + loads[1] >= tractor_lb
        works = stands and all(values[name] <= limit for name, limit in limits.items())
        assert works == (row[5] == "workable"), answer
        workable += [hole] if works else []
        in_hole[hole] = values

    nearest = min(workable, key=lambda hole: abs(hole - exercise["hole"]), default=None)
    advised = re.search(r"Recommended: .* hole (\d+)", answer)
    assert nearest == (advised and int(advised[1])), answer
    if nearest not in (None, exercise["hole"]):
        assert f"hole {nearest} ({named(in_hole[nearest].values())})\n" in answer, answer
    assert f"Workable holes: {listed(set(workable))}\n" in answer, answer

    given = in_hole[exercise["hole"]]
    title, verdict, *ticket = answer.split("\n")[:7]
    assert title == exercise["name"], answer
    assert verdict == f"  In hole {exercise['hole']}: {rows[exercise['hole'] - 1][5]}", answer
    for line, (name, value) in zip(ticket, given.items()):
        expected = name.replace("_", f" {value} ")
        if name in limits:
            expected += f" limit {limits[name]}"
            expected += f" over by {value - limits[name]}" if value > limits[name] else ""
        assert line.split() == expected.split(), answer

    # The old module uses floating point, so a value very near a half may round either way.
    compared = re.search(r"Old calculation: steer (\S+) drive (\S+) trailer (\S+)", answer)
    old = [int(load) for load in compared.groups()]
    middle = Fraction(rig["trailer"]["length_in"], 2)
    centered = [dict(pallet, center_in=middle) for pallet in exercise["pallets"]]
    for load, exact in zip(old, exact_loads(rig, centered, given["span_in"])):
        assert abs(load - exact) <= Fraction(1, 2) + abs(exact) / 10**14, answer

    right = {name: given[name] for name in GROUPS + ["gross_lb"]}
    right.update(legal=exercise["hole"] in workable, workable_holes=workable,
                 recommended_hole=nearest)
    return right, dict(zip(GROUPS, old))


def corrections(printed, right, old, limits):
    """Returns the line that each wrong answer should get, by the table in README.md."""
    lines = {}
    for name, said in printed.items():
        should = right[name]
        if name in GROUPS:
            limit = limits.get(name, math.inf)
            is_right = abs(said - should) <= 1 and (said > limit) == (should > limit)
            if abs(said - old[name]) <= 1 < abs(should - old[name]):
                should = f"{should} (it took the cargo to be mid-trailer)"
        elif name == "gross_lb":
            is_right = said == should
        elif name == "legal":
            is_right = said == should
            said, should = ("yes" if legal else "no" for legal in (said, should))
        elif name == "workable_holes":
            is_right = set(said) == set(should)
            said, should = listed(said), listed(should)
        else:
            is_right = said in (right["workable_holes"] or [None])
            said, should = said or "none", should or "none"
        if not is_right:
            label = name.replace("_lb", "").replace("_", " ")
            lines[name] = f"  Correct {label}: printed {said} should be {should}"

    if all(name in printed for name in GROUPS):
        others = [name for name in GROUPS if name not in lines]
        if sum((printed if name in others else right)[name] for name in GROUPS) != right["gross_lb"]:
            for name in others:
                if printed[name] != right[name]:
                    lines[name] = (f"  Correct {name.removesuffix('_lb')}: printed {printed[name]} "
                                   f"should be {right[name]} (so that the loads add up)")
    return {name: lines[name] for name in right if name in lines}


def random_printed(right, old):
    """Returns some printed answers, which are right, just wrong, or near the old module's."""
    pick = random.randint
    printed = {name: random.choice([right, old])[name] + pick(-2, 2) for name in GROUPS}
    holes = list(set(right["workable_holes"]) ^ random.choice([set(), {pick(1, 21)}]))
    holes += holes[:pick(0, 1)]
    random.shuffle(holes)
    printed.update(gross_lb=right["gross_lb"] + pick(-1, 1), legal=pick(0, 1) == 1,
                   workable_holes=holes, recommended_hole=pick(1, 21) if pick(0, 4) else None)
    return {name: said for name, said in printed.items() if pick(0, 3)}


def random_case(name):
    pick = random.randint
    tractor = {"steer_lb": pick(9000, 11000), "drive_lb": pick(7000, 9000),
               "wheelbase_in": pick(150, 260), "fifth_wheel_in": pick(-12, 30)}
    slider = {"weight_lb": pick(2000, 4000), "first_hole_in": pick(300, 400),
              "spacing_in": pick(1, 8), "holes": pick(1, 20)}
    trailer = {"length_in": pick(600, 636), "kingpin_in": pick(0, 48), "body_lb": pick(0, 12000),
               "body_center_in": pick(280, 330), "slider": slider}
    usual = dict(zip(GROUPS, [12000, 34000, 34000]), gross_lb=80000, span_in=450)
    limits = {limit: most for limit, most in usual.items() if pick(0, 3)}
    pallets = [{"weight_lb": pick(0, 20000), "center_in": pick(0, 600)} for _ in range(pick(0, 5))]
    exercise = {"name": name, "rig": name, "limits": name, "hole": pick(1, slider["holes"]),
                "pallets": pallets}
    return {"tractor": tractor, "trailer": trailer}, limits, exercise


def random_book():
    book = Book({}, {}, [])

    def add_case():
        """Returns the new exercise's limits, to be changed, and its loads."""
        name = str(len(book.exercises))
        book.rigs[name], book.limits[name], exercise = random_case(name)
        book.exercises.append(exercise)
        return book.limits[name], given_loads(book.rigs[name], exercise)

    for _ in range(ORDINARY_CASES):
        add_case()

    # More cases, with a limit right at the load on one group or a pound under it.
    for _ in range(300):
        limits, loads = add_case()
        group, load = random.choice(list(zip(GROUPS, loads)))
        limits[group] = max(int(load) - random.randint(0, 1), 0)

    # And more, with every limit within a scale's step of its weight.
    for _ in range(300):
        limits, loads = add_case()
        for group, load in zip(GROUPS + ["gross_lb"], loads + [sum(loads)]):
            limits[group] = max(int(load) + random.randint(-20, 20), 0)
    return book


def check_answers(book, answers):
    """Returns each exercise's right answers and old loads."""
    solved = [check_answer(answer, book.rigs[exercise["rig"]], book.limits[exercise["limits"]], exercise)
              for answer, exercise in zip(answers, book.exercises)]
    with_no_hole = sum(not right["workable_holes"] for right, _ in solved[:ORDINARY_CASES])
    assert 100 < with_no_hole < 900, "the cases should have both outcomes"
    return solved


def check_scale_cases_vary(answers):
    missed_by, crossed = collections.Counter(), collections.Counter()
    for rows, loads in map(table_of, answers):
        missed_by[sum(map(nearest_step, loads)) - nearest_step(sum(loads))] += 1
        crossed.update(across_limits(rows, on_the_scale(loads)))
    assert min(missed_by[-20], missed_by[0], missed_by[20]) > 100, "steps should miss the gross both ways"
    assert len(crossed) == 8 and min(crossed.values()) > 10, "each weight should cross its limit both ways"


def check_corrections(book, answers, solved):
    """Printed answers add their corrections to the key, and change nothing else in it.
    Returns the workbook with those corrections made."""
    with_printed, corrected, expected, verdicts = [], [], [], collections.Counter()
    for exercise, answer, (right, old) in zip(book.exercises, answers, solved):
        printed = random_printed(right, old)
        lines = corrections(printed, right, old, book.limits[exercise["limits"]])
        with_printed.append(dict(exercise, printed=printed))
        corrected.append(dict(exercise, printed={**printed, **{name: right[name] for name in lines}}))
        expected.append("\n".join([answer, *lines.values()]))
        verdicts.update((name, name in lines) for name in printed)
    assert len(verdicts) == 14 and min(verdicts.values()) > 50, "each answer should be both right and wrong"
    assert "".join(expected).count("add up") > 50, "some loads should be corrected for the total"

    to_correct = sum(count for (_, is_wrong), count in verdicts.items() if is_wrong)
    for answer, wanted in zip(checked_answers(book._replace(exercises=with_printed), to_correct), expected):
        assert answer == wanted, f"{answer}\nshould be\n{wanted}"
    return book._replace(exercises=corrected)


def check_corrections_settle(corrected, answers, solved):
    """Once the corrections are made, three loads add up, and nothing is left to correct."""
    for exercise, (right, _) in zip(corrected.exercises, solved):
        loads = [exercise["printed"].get(name) for name in GROUPS]
        assert None in loads or sum(loads) == right["gross_lb"], exercise
    assert checked_answers(corrected) == answers


def check_largest_trailer():
    most = 1_000_000_000
    largest = {
        "tractor": {"steer_lb": most, "drive_lb": most, "wheelbase_in": 10000, "fifth_wheel_in": -9999},
        "trailer": {"length_in": 10000, "kingpin_in": 0, "body_lb": most, "body_center_in": 10000,
                    "slider": {"weight_lb": most, "first_hole_in": 1, "spacing_in": 1, "holes": 10000}},
    }
    exercise = {"name": "largest", "rig": "largest", "limits": "none", "hole": 1,
                "pallets": [{"weight_lb": most, "center_in": 9999}]}
    book = Book({"largest": largest}, {"none": {}}, [exercise])
    [answer] = checked_answers(book)
    check_answer(answer, largest, {}, exercise)

    in_pieces = dict(exercise, pallets=[{"weight_lb": 10000, "center_in": 9999}] * 100_000)
    assert checked_answers(book._replace(exercises=[in_pieces])) == [answer]


def check_many_exercises(book):
    assert checked_answers(book._replace(exercises=book.exercises * 10)) == checked_answers(book) * 10


def main():
    random.seed(1)
    book = random_book()
    answers = checked_answers(book)
    solved = check_answers(book, answers)
    check_scale_cases_vary(answers)
    corrected = check_corrections(book, answers, solved)
    check_corrections_settle(corrected, answers, solved)
    check_largest_trailer()
    check_many_exercises(book)


main()
