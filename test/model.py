#!/usr/bin/env python3
# Compares the built program, $PROGRAM, with a plain model in exact fractions, on random workbooks,
# first without printed answers, then with some, and then with those corrected.
# Each workbook is also run with --scale.
# Then it runs the largest trailer, and far more exercises and pallets than a school would have.
import collections
import itertools
import json
import math
import os
import random
import re
import subprocess
from fractions import Fraction

GROUPS = ["steer_lb", "drive_lb", "trailer_lb"]

# How often the three nearest 20 lb steps would miss the scale's gross, by each amount.
missed_by = collections.Counter()

# How often the scale puts each weight across its limit, by whether it's over in the key.
crossed = collections.Counter()


def run(rigs, limits, exercises, to_correct=0):
    with open("book.json", "w") as file:
        json.dump({"rigs": rigs, "limits": limits, "exercises": exercises}, file)
    command = [os.environ["PROGRAM"], "--holes", "--compare", "book.json"]
    key = subprocess.run(command, stdout=subprocess.PIPE, text=True)
    *answers, summary = key.stdout.replace(",", "").split("\n\n")
    assert key.returncode == (1 if to_correct else 0), key.returncode
    assert len(answers) == len(exercises)
    counted = rf"{len(exercises)} exercises? {to_correct} printed answers? to correct"
    assert re.match(counted, summary), summary

    scaled = subprocess.run(command + ["--scale"], stdout=subprocess.PIPE, text=True)
    assert scaled.returncode == key.returncode, scaled.returncode
    *pages, last = key.stdout.split("\n\n")
    for page, wanted in zip(scaled.stdout.split("\n\n"), [*map(with_scale, pages), last], strict=True):
        assert page == wanted, f"{page}\nshould be\n{wanted}"
    return answers


def nearest_step(weight):
    return 20 * math.floor(Fraction(weight, 20) + Fraction(1, 2))


def on_the_scale(loads):
    """Tries every ticket nearby that adds up. The closest wins, then the heaviest in front."""
    near = ([nearest_step(load) + change for change in (20, 0, -20)] for load in loads)
    gross = nearest_step(sum(loads))
    tickets = [ticket for ticket in itertools.product(*near) if sum(ticket) == gross]
    best = min(tickets, key=lambda ticket: sum(abs(a - b) for a, b in zip(ticket, loads)))
    missed_by[sum(map(nearest_step, loads)) - gross] += 1
    return [*best, gross]


def with_scale(page):
    """Adds the scale's line to an exercise's part of the key, going by the table that it shows."""
    rows = [line.replace(",", "").split() for line in page.split("\n")[2:6]]
    ticket = on_the_scale([int(row[1]) for row in rows[:3]])
    across = [(row[0], "over" in row) for row, weight in zip(rows, ticket)
              if "limit" in row and (weight > int(row[4])) != ("over" in row)]
    crossed.update(across)
    line = "  On the scale: steer {:,}, drive {:,}, trailer {:,}, gross {:,}".format(*ticket)
    if across:
        line += f" (on the wrong side of the limit: {', '.join(name for name, _ in across)})"
    return page.replace("  Old calculation", line + "\n  Old calculation")


def exact_loads(rig, pallets, span):
    tractor, trailer = rig["tractor"], rig["trailer"]
    steer, drive, rear = tractor["steer_lb"], tractor["drive_lb"], trailer["slider"]["weight_lb"]
    body = {"weight_lb": trailer["body_lb"], "center_in": trailer["body_center_in"]}
    for item in pallets + [body]:
        to_rear = item["weight_lb"] * Fraction(item["center_in"] - trailer["kingpin_in"], span)
        to_kingpin = item["weight_lb"] - to_rear
        to_steer = to_kingpin * Fraction(tractor["fifth_wheel_in"], tractor["wheelbase_in"])
        steer, drive, rear = steer + to_steer, drive + to_kingpin - to_steer, rear + to_rear
    return steer, drive, rear


def rounded(exact):
    """The rule in NOTES.md. The tractor's own weight is whole, so it can't affect rounding."""
    steer, on_tractor = (math.floor(load + Fraction(1, 2)) for load in (exact[0], sum(exact[:2])))
    return [steer, on_tractor - steer, sum(exact) - on_tractor]


def given_loads(rig, exercise):
    slider = rig["trailer"]["slider"]
    span = slider["first_hole_in"] + (exercise["hole"] - 1) * slider["spacing_in"]
    return rounded(exact_loads(rig, exercise["pallets"], span))


def named(loads):
    return "steer {} drive {} trailer {}".format(*loads)


def listed(holes):
    firsts = sorted(hole for hole in set(holes) if hole - 1 not in holes)
    lasts = sorted(hole for hole in set(holes) if hole + 1 not in holes)
    return " ".join(f"{a}" if a == b else f"{a} to {b}" for a, b in zip(firsts, lasts)) or "none"


def check(answer, rig, limits, exercise):
    """Checks all but the corrections, and returns the right answers and the old loads."""
    slider = rig["trailer"]["slider"]
    tractor_lb = rig["tractor"]["steer_lb"] + rig["tractor"]["drive_lb"]
    rows = re.findall(r"^ +(\d+) +(\d+) +(-?\d+) +(-?\d+) +(-?\d+)  (.*)$", answer, re.M)
    assert len(rows) == slider["holes"], answer
    workable, in_hole = [], {}
    for at, row in enumerate(rows):
        hole, span, *loads = map(int, row[:5])
        assert (hole, span) == (at + 1, slider["first_hole_in"] + at * slider["spacing_in"]), answer
        exact = exact_loads(rig, exercise["pallets"], span)
        assert sum(loads) == sum(exact), answer
        assert all(math.floor(e) <= load <= math.ceil(e) for load, e in zip(loads, exact)), answer
        assert loads == rounded(exact), answer

        values = dict(zip(GROUPS, loads), gross_lb=sum(loads), span_in=span)
        stands = min(loads) >= 0 and loads[0] + loads[1] >= tractor_lb
        works = stands and all(values[name] <= limit for name, limit in limits.items())
        assert works == (row[5] == "workable"), answer
        workable += [hole] if works else []
        in_hole[hole] = values

    nearest = min(workable, key=lambda hole: abs(hole - exercise["hole"]), default=None)
    advised = re.search(r"Recommended: .* hole (\d+)", answer)
    assert nearest == (advised and int(advised[1])), answer
    if nearest not in (None, exercise["hole"]):
        assert f"hole {nearest} ({named(in_hole[nearest].values())})\n" in answer, answer
    assert f"Workable holes: {listed(set(workable))}\n" in answer, answer

    given = in_hole[exercise["hole"]]
    title, verdict, *ticket = answer.split("\n")[:7]
    assert title == exercise["name"], answer
    assert verdict == f"  In hole {exercise['hole']}: {rows[exercise['hole'] - 1][5]}", answer
    for line, (name, value) in zip(ticket, given.items()):
        expected = name.replace("_", f" {value} ")
        if name in limits:
            expected += f" limit {limits[name]}"
            expected += f" over by {value - limits[name]}" if value > limits[name] else ""
        assert line.split() == expected.split(), answer

    # The old module uses floating point, so a value very near a half may round either way.
    compared = re.search(r"Old calculation: steer (\S+) drive (\S+) trailer (\S+)", answer)
    old = [int(load) for load in compared.groups()]
    middle = Fraction(rig["trailer"]["length_in"], 2)
    centered = [dict(pallet, center_in=middle) for pallet in exercise["pallets"]]
    for load, exact in zip(old, exact_loads(rig, centered, given["span_in"])):
        assert abs(load - exact) <= Fraction(1, 2) + abs(exact) / 10**14, answer

    right = {name: given[name] for name in GROUPS + ["gross_lb"]}
    right.update(legal=exercise["hole"] in workable, workable_holes=workable,
                 recommended_hole=nearest)
    return right, dict(zip(GROUPS, old))


def corrections(printed, right, old, limits):
    """Returns the line that each wrong answer should get, by the table in README.md."""
    lines = {}
    for name, said in printed.items():
        should = right[name]
        if name in GROUPS:
            limit = limits.get(name, math.inf)
            is_right = abs(said - should) <= 1 and (said > limit) == (should > limit)
            if abs(said - old[name]) <= 1 < abs(should - old[name]):
                should = f"{should} (it took the cargo to be mid-trailer)"
        elif name == "gross_lb":
            is_right = said == should
        elif name == "legal":
            is_right = said == should
            said, should = ("yes" if legal else "no" for legal in (said, should))
        elif name == "workable_holes":
            is_right = set(said) == set(should)
            said, should = listed(said), listed(should)
        else:
            is_right = said in (right["workable_holes"] or [None])
            said, should = said or "none", should or "none"
        if not is_right:
            label = name.replace("_lb", "").replace("_", " ")
            lines[name] = f"  Correct {label}: printed {said} should be {should}"

    if all(name in printed for name in GROUPS):
        others = [name for name in GROUPS if name not in lines]
        if sum((printed if name in others else right)[name] for name in GROUPS) != right["gross_lb"]:
            for name in others:
                if printed[name] != right[name]:
                    lines[name] = (f"  Correct {name.removesuffix('_lb')}: printed {printed[name]} "
                                   f"should be {right[name]} (so that the loads add up)")
    return {name: lines[name] for name in right if name in lines}


def random_printed(right, old):
    """Returns some printed answers, which are right, just wrong, or near the old module's."""
    pick = random.randint
    printed = {name: random.choice([right, old])[name] + pick(-2, 2) for name in GROUPS}
    holes = list(set(right["workable_holes"]) ^ random.choice([set(), {pick(1, 21)}]))
    holes += holes[:pick(0, 1)]
    random.shuffle(holes)
    printed.update(gross_lb=right["gross_lb"] + pick(-1, 1), legal=pick(0, 1) == 1,
                   workable_holes=holes, recommended_hole=pick(1, 21) if pick(0, 4) else None)
    return {name: said for name, said in printed.items() if pick(0, 3)}


def random_case(name):
    pick = random.randint
    tractor = {"steer_lb": pick(9000, 11000), "drive_lb": pick(7000, 9000),
               "wheelbase_in": pick(150, 260), "fifth_wheel_in": pick(-12, 30)}
    slider = {"weight_lb": pick(2000, 4000), "first_hole_in": pick(300, 400),
              "spacing_in": pick(1, 8), "holes": pick(1, 20)}
    trailer = {"length_in": pick(600, 636), "kingpin_in": pick(0, 48), "body_lb": pick(0, 12000),
               "body_center_in": pick(280, 330), "slider": slider}
    usual = dict(zip(GROUPS, [12000, 34000, 34000]), gross_lb=80000, span_in=450)
    limits = {limit: most for limit, most in usual.items() if pick(0, 3)}
    pallets = [{"weight_lb": pick(0, 20000), "center_in": pick(0, 600)} for _ in range(pick(0, 5))]
    exercise = {"name": name, "rig": name, "limits": name, "hole": pick(1, slider["holes"]),
                "pallets": pallets}
    return {"tractor": tractor, "trailer": trailer}, limits, exercise


random.seed(1)
rigs, limits, exercises = {}, {}, []
for name in map(str, range(1000)):
    rigs[name], limits[name], exercise = random_case(name)
    exercises.append(exercise)

# More cases, with a limit right at the load on one group or a pound under it.
for name in map(str, range(1000, 1300)):
    rigs[name], limits[name], exercise = random_case(name)
    group, load = random.choice(list(zip(GROUPS, given_loads(rigs[name], exercise))))
    limits[name][group] = max(int(load) - random.randint(0, 1), 0)
    exercises.append(exercise)

# And more, with every limit within a scale's step of its weight.
for name in map(str, range(1300, 1600)):
    rigs[name], limits[name], exercise = random_case(name)
    loads = given_loads(rigs[name], exercise)
    for group, load in zip(GROUPS + ["gross_lb"], loads + [sum(loads)]):
        limits[name][group] = max(int(load) + random.randint(-20, 20), 0)
    exercises.append(exercise)

answers = run(rigs, limits, exercises)
solved = [check(answer, rigs[exercise["rig"]], limits[exercise["limits"]], exercise)
          for answer, exercise in zip(answers, exercises)]
counts = [len(right["workable_holes"]) for right, _ in solved]
assert 100 < counts[:1000].count(0) < 900, "the cases should have both outcomes"
assert min(missed_by[-20], missed_by[0], missed_by[20]) > 100, "steps should miss the gross both ways"
assert len(crossed) == 8 and min(crossed.values()) > 10, "each weight should cross its limit both ways"

# Printed answers add their corrections to the key, and change nothing else in it.
with_printed, corrected, expected, seen = [], [], [], collections.Counter()
for exercise, answer, (right, old) in zip(exercises, answers, solved):
    printed = random_printed(right, old)
    lines = corrections(printed, right, old, limits[exercise["limits"]])
    with_printed.append(dict(exercise, printed=printed))
    corrected.append(dict(exercise, printed={**printed, **{name: right[name] for name in lines}}))
    expected.append("\n".join([answer, *lines.values()]))
    seen.update((name, name in lines) for name in printed)
assert len(seen) == 14 and min(seen.values()) > 50, "each answer should be both right and wrong"
assert "".join(expected).count("add up") > 50, "some loads should be corrected for the total"
to_correct = sum(count for (_, is_wrong), count in seen.items() if is_wrong)
for answer, wanted in zip(run(rigs, limits, with_printed, to_correct), expected):
    assert answer == wanted, f"{answer}\nshould be\n{wanted}"

# Once those corrections are made, three loads add up, and nothing is left to correct.
for exercise, (right, _) in zip(corrected, solved):
    loads = [exercise["printed"].get(name) for name in GROUPS]
    assert None in loads or sum(loads) == right["gross_lb"], exercise
assert run(rigs, limits, corrected) == answers

most = 1_000_000_000
largest = {
    "tractor": {"steer_lb": most, "drive_lb": most, "wheelbase_in": 10000, "fifth_wheel_in": -9999},
    "trailer": {"length_in": 10000, "kingpin_in": 0, "body_lb": most, "body_center_in": 10000,
                "slider": {"weight_lb": most, "first_hole_in": 1, "spacing_in": 1, "holes": 10000}},
}
exercise = {"name": "largest", "rig": "largest", "limits": "none", "hole": 1,
            "pallets": [{"weight_lb": most, "center_in": 9999}]}
[answer] = run({"largest": largest}, {"none": {}}, [exercise])
check(answer, largest, {}, exercise)

in_pieces = dict(exercise, pallets=[{"weight_lb": 10000, "center_in": 9999}] * 100_000)
assert run({"largest": largest}, {"none": {}}, [in_pieces]) == [answer]
assert run(rigs, limits, exercises * 10) == run(rigs, limits, exercises) * 10
