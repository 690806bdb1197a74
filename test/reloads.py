#!/usr/bin/env python3
# Compares the reloads of the built program, $PROGRAM, with a plain model that tries every change in
# every hole. The trailers are short, so that it can, and so that ties and tight fits are common.
# Then it runs a thousand ordinary exercises, and the largest trailer.
import collections
import itertools
import json
import os
import random
import subprocess
from random import randint as pick

GROUPS = ["steer_lb", "drive_lb", "trailer_lb"]
NOT_ENOUGH = ["  Reload: none, as one change isn't enough"]

TIGHT = {"steer_lb": 12000, "drive_lb": 20000, "trailer_lb": 20000}
VAN = {"tractor": {"steer_lb": 10400, "drive_lb": 8200, "wheelbase_in": 230, "fifth_wheel_in": 12},
       "trailer": {"length_in": 636, "kingpin_in": 36, "body_lb": 10500, "body_center_in": 310,
                   "slider": {"weight_lb": 3500, "first_hole_in": 420, "spacing_in": 6, "holes": 15}}}
LONGEST_TRAILER = dict(VAN["trailer"], length_in=10000, kingpin_in=0,
                       slider={"weight_lb": 3500, "first_hole_in": 1, "spacing_in": 1, "holes": 10000})

# A pallet here is its weight, center and length.
Case = collections.namedtuple("Case", "rig limits hole pallets printed", defaults=[{}])


def run(cases, seconds=60):
    """Returns the exit code, and each exercise's lines after its recommendation."""
    fields = ["weight_lb", "center_in", "length_in"]
    book = {"rigs": {}, "limits": {}, "exercises": []}
    for name, case in zip(map(str, itertools.count()), cases):
        book["rigs"][name], book["limits"][name] = case.rig, case.limits
        book["exercises"].append({
            "name": name, "rig": name, "limits": name, "hole": case.hole, "printed": case.printed,
            "pallets": [dict(zip(fields, pallet)) for pallet in case.pallets]})
    with open("book.json", "w") as file:
        json.dump(book, file)
    command = [os.environ["PROGRAM"], "book.json"]
    key = subprocess.run(command, stdout=subprocess.PIPE, text=True, timeout=seconds)
    pages = key.stdout.split("\n\n")[:-1]
    assert len(pages) == len(cases), key.returncode
    return key.returncode, [page.split("Recommended")[1].split("\n")[1:] for page in pages]


def fit(case, pallets):
    ends = sorted((center - length / 2, center + length / 2) for _, center, length in pallets)
    marks = [0, *itertools.chain(*ends), case.rig["trailer"]["length_in"]]
    return marks == sorted(marks)


def loads_in(rig, pallets, hole):
    """Returns the loads, rounded by the rule in NOTES.md, the kingpin's load and the span."""
    tractor, trailer = rig["tractor"], rig["trailer"]
    slider = trailer["slider"]
    span = slider["first_hole_in"] + (hole - 1) * slider["spacing_in"]
    items = [*pallets, (trailer["body_lb"], trailer["body_center_in"], 0)]
    moment = sum(weight * (trailer["kingpin_in"] + span - center) for weight, center, _ in items)
    levers = span * tractor["wheelbase_in"]
    kingpin = (2 * moment + span) // (2 * span)
    steer = (2 * moment * tractor["fifth_wheel_in"] + levers) // (2 * levers)
    rear = slider["weight_lb"] + sum(item[0] for item in items) - kingpin
    return [tractor["steer_lb"] + steer, tractor["drive_lb"] + kingpin - steer, rear], kingpin, span


def workable(case, pallets):
    holes = []
    for hole in range(1, case.rig["trailer"]["slider"]["holes"] + 1):
        loads, kingpin, span = loads_in(case.rig, pallets, hole)
        values = dict(zip(GROUPS, loads), gross_lb=sum(loads), span_in=span)
        if min(*loads, kingpin) >= 0 and all(values[n] <= most for n, most in case.limits.items()):
            holes.append(hole)
    return holes


def after(pallets, change):
    """Returns none if the change names a pallet that isn't there."""
    numbers = change.get("swap") or [change.get("move") or change["take_off"]]
    if max(numbers) > len(pallets):
        return None
    centers = ([change["to_in"]] if "move" in change
               else [pallets[number - 1][1] for number in reversed(numbers)])
    moved = dict(zip(numbers, centers))
    return [(weight, moved.get(number, center), length)
            for number, (weight, center, length) in enumerate(pallets, 1)
            if number != change.get("take_off")]


def holes_after(case, change):
    pallets = after(case.pallets, change)
    return workable(case, pallets) if pallets is not None and fit(case, pallets) else []


def changes(case):
    """Returns every change, with the most preferred first."""
    pallets = list(enumerate(case.pallets, 1))
    places = range(case.rig["trailer"]["length_in"] + 1)
    moves = sorted((abs(to - pallet[1]), n, to) for n, pallet in pallets for to in places)
    swaps = sorted((abs(a[1] - b[1]), m, n) for (m, a), (n, b) in itertools.combinations(pallets, 2))
    return ([{"move": n, "to_in": to} for _, n, to in moves]
            + [{"swap": [m, n]} for _, m, n in swaps]
            + [{"take_off": n} for _, n in sorted((pallet[0], n) for n, pallet in pallets)])


def best_reload(case):
    if not workable(case, case.pallets):
        for change in changes(case):
            if holes := holes_after(case, change):
                return dict(change, hole=min(holes, key=lambda hole: abs(hole - case.hole)))


def words(reload):
    if reload is None:
        return "none"
    if "swap" in reload:
        action = "swap pallets {} and {}".format(*sorted(reload["swap"]))
    else:
        action = "move pallet {move} to {to_in} in" if "move" in reload else "take off pallet {take_off}"
    return f"{action} and use hole {{hole}}".format(**reload)


def key_lines(case, best):
    if best is None:
        return [] if workable(case, case.pallets) else NOT_ENOUGH
    loads, _, _ = loads_in(case.rig, after(case.pallets, best), best["hole"])
    return ["  Reload: {} (steer {:,}, drive {:,}, trailer {:,})".format(words(best), *loads)]


def random_case():
    # With light loads, rounding often decides whether a hole works.
    most = random.choice([6, 60, 6000, 100_000_000])
    pallets, end, gap = [], 0, random.choice([0, 0, 2, 12])
    for _ in range(pick(1, 7)):
        length = random.choice([6, 6, 6, pick(1, 9)])
        center = (end + length + 1) // 2 + pick(0, gap)
        pallets.append((random.choice([most // 2, pick(0, most)]), center, length))
        end = 2 * center + length
    random.shuffle(pallets)
    length = max((end + 1) // 2 + pick(0, gap), 12)
    kingpin, holes, wheelbase = pick(0, length // 4), pick(1, 4), pick(1, 30)
    slider = {"weight_lb": pick(0, most), "first_hole_in": length - kingpin - 2 * holes,
              "spacing_in": pick(1, 2), "holes": holes}
    rig = {"tractor": {"steer_lb": pick(0, most), "drive_lb": pick(0, most),
                       "wheelbase_in": wheelbase, "fifth_wheel_in": pick(-wheelbase, wheelbase)},
           "trailer": {"length_in": length, "kingpin_in": kingpin, "body_lb": pick(0, most),
                       "body_center_in": pick(0, length), "slider": slider}}

    # The limits are close to the loads after some change.
    case = Case(rig, {}, pick(1, holes), pallets)
    kind = random.choice(["move", "swap", "swap", "take_off"])
    change = random.choice([each for each in changes(case) if kind in each] or changes(case))
    loads, _, span = loads_in(rig, after(pallets, change), pick(1, holes))
    values = dict(zip(GROUPS, loads), gross_lb=sum(loads), span_in=span)
    limits = {name: min(max(value + random.choice([-1, 0, 0, 0, 1, 5]), 0), 10**9)
              for name, value in values.items() if pick(0, 3)}
    return case._replace(limits=limits)


def random_printed(case, best):
    number = lambda: pick(1, len(case.pallets) + 1)
    place = pick(0, case.rig["trailer"]["length_in"] + 1)
    change = random.choice([{"move": number(), "to_in": place}, {"swap": [number(), number()]},
                            {"take_off": number()}])
    if pick(0, 1):
        change = random.choice([each for each in changes(case) if holes_after(case, each)] or [change])
    hole = random.choice(holes_after(case, change) + [pick(1, 5)])
    return random.choice([None, best, *[dict(change, hole=hole)] * 4])


def kind_of(reload):
    return next(iter(reload)) if reload else None


def is_right(case, best, printed):
    """Judges a printed reload by the rule in README.md."""
    if printed is None:
        return best is None
    return is_needed_and_works(case, printed) and not is_needless_take_off(case, printed)


def is_needed_and_works(case, reload):
    return not workable(case, case.pallets) and reload["hole"] in holes_after(case, reload)


def is_needless_take_off(case, reload):
    """It works, but so would a move or a swap."""
    return (kind_of(reload) == "take_off" and is_needed_and_works(case, reload)
            and any(holes_after(case, each) for each in changes(case) if "take_off" not in each))


def check_reloads(cases, bests, expected):
    code, pages = run(cases)
    for case, page, lines in zip(cases, pages, expected):
        assert page == lines, (case, page, lines)
    assert code == 0

    outcomes = collections.Counter((kind_of(best), len(lines)) for best, lines in zip(bests, expected))
    assert len(outcomes) == 5 and min(outcomes.values()) > 100, f"each outcome should be common: {outcomes}"


def check_corrections(cases, bests, expected):
    with_printed, verdicts, needless = [], collections.Counter(), 0
    for case, best in zip(cases, bests):
        printed = random_printed(case, best)
        stands = is_right(case, best, printed)
        line = f"  Correct reload: printed {words(printed)}, should be {words(best)}"
        with_printed.append((case._replace(printed={"reload": printed}), [] if stands else [line]))
        verdicts[kind_of(printed), stands] += 1
        needless += is_needless_take_off(case, printed)
    assert len(verdicts) == 8 and min(verdicts.values()) > 30, f"each kind should be right and wrong: {verdicts}"
    assert needless > 30, f"some take-offs should work where a move or swap would do: {needless}"

    code, pages = run([case for case, _ in with_printed])
    for (case, correction), page, lines in zip(with_printed, pages, expected):
        assert page == lines + correction, (case, page, lines + correction)
    assert code == 1


def check_corrections_settle(cases, bests, expected):
    """With the key's own reloads printed, nothing is left to correct."""
    corrected = [case._replace(printed={"reload": best}) for case, best in zip(cases, bests)]
    assert run(corrected) == (0, expected)


def check_speed_on_ordinary_exercises():
    """These have many free places, and every change has to be tried."""
    ordinary = Case(VAN, TIGHT, 1, [(1700, 6 + 12 * at, 12) for at in range(26)])
    assert run([ordinary] * 1000, seconds=10) == (0, [NOT_ENOUGH] * 1000)


def check_longest_trailer():
    longest = dict(VAN, trailer=LONGEST_TRAILER)
    half_full = Case(longest, TIGHT, 1, [(10, center, 1) for center in range(1, 10000, 2)])
    full = Case(longest, TIGHT, 1, [(10, center, 1) for center in range(1, 10000)])
    assert run([half_full, full]) == (0, [NOT_ENOUGH, NOT_ENOUGH])


def check_heaviest_weights():
    """Here the numbers are as large as they may be, and so are the products in the search."""
    most = 1_000_000_000
    slider = dict(LONGEST_TRAILER["slider"], weight_lb=most, first_hole_in=9999, holes=2)
    heaviest = {
        "tractor": {"steer_lb": most, "drive_lb": most, "wheelbase_in": 10000, "fifth_wheel_in": -10000},
        "trailer": dict(LONGEST_TRAILER, body_lb=most, body_center_in=10000, slider=slider)}
    case = Case(heaviest, {"drive_lb": most}, 1, [(most, 5000, 2)])
    assert run([case]) == (0, [key_lines(case, best_reload(case))])


def main():
    random.seed(1)
    cases = [random_case() for _ in range(4000)]
    bests = [best_reload(case) for case in cases]
    expected = [key_lines(case, best) for case, best in zip(cases, bests)]
    check_reloads(cases, bests, expected)
    check_corrections(cases, bests, expected)
    check_corrections_settle(cases, bests, expected)
    check_speed_on_ordinary_exercises()
    check_longest_trailer()
    check_heaviest_weights()


main()
