#!/usr/bin/env python3
# Compares the built program, $PROGRAM, with a plain model in exact fractions, on random workbooks.
# Then it runs the largest trailer, and far more exercises and pallets than a school would have.
import json
import math
import os
import random
import re
import subprocess
from fractions import Fraction

GROUPS = ["steer_lb", "drive_lb", "trailer_lb"]


def run(rigs, limits, exercises):
    with open("book.json", "w") as file:
        json.dump({"rigs": rigs, "limits": limits, "exercises": exercises}, file)
    command = [os.environ["PROGRAM"], "--holes", "book.json"]
    key = subprocess.run(command, stdout=subprocess.PIPE, text=True, check=True).stdout
    answers = key.replace(",", "").split("\n\n")[:-1]
    assert len(answers) == len(exercises)
    return answers


def exact_loads(rig, pallets, span):
    tractor, trailer = rig["tractor"], rig["trailer"]
    steer, drive, rear = tractor["steer_lb"], tractor["drive_lb"], trailer["slider"]["weight_lb"]
    body = {"weight_lb": trailer["body_lb"], "center_in": trailer["body_center_in"]}
    for item in pallets + [body]:
        to_rear = item["weight_lb"] * Fraction(item["center_in"] - trailer["kingpin_in"], span)
        to_kingpin = item["weight_lb"] - to_rear
        to_steer = to_kingpin * Fraction(tractor["fifth_wheel_in"], tractor["wheelbase_in"])
        steer, drive, rear = steer + to_steer, drive + to_kingpin - to_steer, rear + to_rear
    return steer, drive, rear


def rounded(exact):
    """The rule in NOTES.md. The tractor's own weight is whole, so it doesn't affect the rounding."""
    steer, on_tractor = (math.floor(load + Fraction(1, 2)) for load in (exact[0], sum(exact[:2])))
    return [steer, on_tractor - steer, sum(exact) - on_tractor]


def check(answer, rig, limits, exercise):
    slider = rig["trailer"]["slider"]
    tractor_lb = rig["tractor"]["steer_lb"] + rig["tractor"]["drive_lb"]
    rows = re.findall(r"^ +(\d+) +(\d+) +(-?\d+) +(-?\d+) +(-?\d+)  (.*)$", answer, re.M)
    assert len(rows) == slider["holes"], answer
    workable = []
    for at, row in enumerate(rows):
        hole, span, *loads = map(int, row[:5])
        assert (hole, span) == (at + 1, slider["first_hole_in"] + at * slider["spacing_in"]), answer
        exact = exact_loads(rig, exercise["pallets"], span)
        assert sum(loads) == sum(exact), answer
        assert all(math.floor(e) <= load <= math.ceil(e) for load, e in zip(loads, exact)), answer
        assert loads == rounded(exact), answer

        values = dict(zip(GROUPS, loads), gross_lb=sum(loads), span_in=span)
        stands = min(loads) >= 0 and loads[0] + loads[1] >= tractor_lb
        works = stands and all(values[name] <= limit for name, limit in limits.items())
        assert works == (row[5] == "workable"), answer
        workable += [hole] if works else []

    nearest = min(workable, key=lambda hole: abs(hole - exercise["hole"]), default=None)
    advised = re.search(r"Recommended: .* hole (\d+)", answer)
    assert nearest == (advised and int(advised[1])), answer
    return len(workable)


def random_case(name):
    pick = random.randint
    tractor = {"steer_lb": pick(9000, 11000), "drive_lb": pick(7000, 9000),
               "wheelbase_in": pick(150, 260), "fifth_wheel_in": pick(-12, 30)}
    slider = {"weight_lb": pick(2000, 4000), "first_hole_in": pick(300, 400),
              "spacing_in": pick(1, 8), "holes": pick(1, 20)}
    trailer = {"length_in": pick(600, 636), "kingpin_in": pick(0, 48), "body_lb": pick(0, 12000),
               "body_center_in": pick(280, 330), "slider": slider}
    usual = dict(zip(GROUPS, [12000, 34000, 34000]), gross_lb=80000, span_in=450)
    limits = {limit: most for limit, most in usual.items() if pick(0, 3)}
    pallets = [{"weight_lb": pick(0, 20000), "center_in": pick(0, 600)} for _ in range(pick(0, 5))]
    exercise = {"name": name, "rig": name, "limits": name, "hole": pick(1, slider["holes"]),
                "pallets": pallets}
    return {"tractor": tractor, "trailer": trailer}, limits, exercise


random.seed(1)
rigs, limits, exercises = {}, {}, []
for name in map(str, range(1000)):
    rigs[name], limits[name], exercise = random_case(name)
    exercises.append(exercise)
counts = [check(answer, rigs[exercise["rig"]], limits[exercise["limits"]], exercise)
          for answer, exercise in zip(run(rigs, limits, exercises), exercises)]
assert 100 < counts.count(0) < 900, "the cases should have both outcomes"

most = 1_000_000_000
largest = {
    "tractor": {"steer_lb": most, "drive_lb": most, "wheelbase_in": 10000, "fifth_wheel_in": -9999},
    "trailer": {"length_in": 10000, "kingpin_in": 0, "body_lb": most, "body_center_in": 10000,
                "slider": {"weight_lb": most, "first_hole_in": 1, "spacing_in": 1, "holes": 10000}},
}
exercise = {"name": "largest", "rig": "largest", "limits": "none", "hole": 1,
            "pallets": [{"weight_lb": most, "center_in": 9999}]}
[answer] = run({"largest": largest}, {"none": {}}, [exercise])
check(answer, largest, {}, exercise)

in_pieces = dict(exercise, pallets=[{"weight_lb": 10000, "center_in": 9999}] * 100_000)
assert run({"largest": largest}, {"none": {}}, [in_pieces]) == [answer]
assert run(rigs, limits, exercises * 10) == run(rigs, limits, exercises) * 10
