// The key's "Reload" line, and the corrections to printed reloads.

import server/scenarios { CommandResult }
import ../main { run_exercises }
import ../truck { Limits, Pounds }
import ./exercises { Entry, corrections_in, example_van, exercise, lines_after, machinery, pallet }

// An exercise with rows of 48 inches, loaded with no gaps. The first is `gap_in` from the nose.
fn rows(weights: [Pounds], gap_in: Int = 0) -> Entry {
  pallets = List.filled_by(weights.size, at => pallet(weights[at], gap_in + 24 + 48 * at, 48))
  exercise(example_van, 11, pallets)
}

const heavy_in_front: List<Pounds> = [
  5800, 5600, 5400, 5000, 4600, 4000, 3400, 2800, 2400, 2000, 1800, 1400, 1200,
]

// An exercise in which holes 9 to 15 already work.
fn balanced() -> Entry {
  exercise(example_van, 11, [pallet(20_000, 218, 72), pallet(20_000, 418, 72)])
}

// An exercise that's 600 lb over the gross limit. Its lightest pallet is the eighth.
fn overweight() -> Entry {
  rows([4000, 4000, 4000, 4000, 4000, 4500, 4000, 3500, 4000, 4000, 4000, 4000], gap_in: 30)
}

fn reload(written: Str) -> Text { `{"reload": ` + written + `}` }

test "the reload follows the recommendation, and the rest is about the load as written"
    with scenarios {
  key = """
    A
      In hole 3: over a limit
        steer    11,012 lb  limit 12,000
        drive    19,317 lb  limit 34,000
        trailer  38,271 lb  limit 34,000  over by 4,271
        gross    68,600 lb
        span        432 in  limit 456
      Workable holes: none
      Recommended: none, as sliding the axles isn't enough
      Reload: move pallet 2 to 453 in and use hole 7 (steer 11,236, drive 23,397, trailer 33,967)
      Old calculation: steer 11,253, drive 23,688, trailer 33,660

    1 exercise, 0 printed answers to correct. The rounding allowance is 1 lb on each axle group.

    """
  expect run_exercises([machinery()], "--compare") == CommandResult { stdout: key }

  no_lengths = Entry { ..machinery(), pallets: [pallet(12_000, 120), pallet(24_000, 500)] }
  with_reload = run_exercises([machinery()], "--compare --holes").stdout
  expect run_exercises([no_lengths], "--compare --holes").stdout.lines()
    == with_reload.lines().filter(line => not line.starts_with("  Reload: "))
}

test "each kind of reload, and no line when a hole works or there are no pallets" with scenarios {
  run = run_exercises([
    rows(List.filled(9, 4700)),
    rows(heavy_in_front),
    exercise(example_van, 11, [
      pallet(21_000, 150, 96),
      pallet(2500, 246, 48),
      pallet(1000, 294, 48),
      pallet(2500, 342, 48),
      pallet(22_000, 414, 96),
    ]),
    rows(List.filled(13, 5000)),
    exercise(example_van, 11, [
      pallet(15_000, 96, 96),
      pallet(15_000, 240, 96),
      pallet(10_000, 400, 96),
    ]),
  ])
  expect run.exit_code == 0
  expect lines_after("  Reload: ", run) == [
    "move pallet 9 to 462 in and use hole 1 (steer 11,820, drive 33,997, trailer 29,083)",
    "swap pallets 3 and 7 and use hole 1 (steer 11,818, drive 33,952, trailer 32,230)",
    "take off pallet 2 and use hole 11 (steer 11,786, drive 33,377, trailer 33,937)",
    "none, as one change isn't enough",
  ]

  // This fifth wheel puts the steer axle over its limit even when the van is empty.
  empty = run_exercises([rows([]).with_fifth_wheel(230)]).stdout
  expect empty.contains("Workable holes: none") and not empty.contains("Reload")
}

test "only pallets with lengths get a line, and the only pallet may be taken off" with scenarios {
  key = """
    No pallets
      In hole 11: over a limit
        steer    10,635 lb
        drive    12,471 lb
        trailer   9,494 lb
        gross    32,600 lb  limit 32,599  over by 1
        span        480 in
      Workable holes: none
      Recommended: take weight off

    No lengths
      In hole 11: over a limit
        steer    10,657 lb
        drive    12,862 lb
        trailer  10,081 lb
        gross    33,600 lb  limit 32,599  over by 1,001
        span        480 in
      Workable holes: none
      Recommended: take weight off

    Lengths
      In hole 11: over a limit
        steer    10,657 lb
        drive    12,862 lb
        trailer  10,081 lb
        gross    33,600 lb  limit 32,599  over by 1,001
        span        480 in
      Workable holes: none
      Recommended: take weight off
      Reload: none, as one change isn't enough

    The only pallet
      In hole 11: over a limit
        steer    11,711 lb  limit 12,000
        drive    32,020 lb  limit 34,000
        trailer  38,869 lb  limit 34,000  over by 4,869
        gross    82,600 lb  limit 80,000  over by 2,600
        span        480 in
      Workable holes: none
      Recommended: take weight off
      Reload: take off pallet 1 and use hole 11 (steer 10,635, drive 12,471, trailer 9,494)

    4 exercises, 0 printed answers to correct. The rounding allowance is 1 lb on each axle group.

    """
  empty = exercise(example_van, 11, [], Limits { gross_lb: 32_599 })
  too_heavy = exercise(example_van, 11, [pallet(50_000, 318, 96)])
  expect run_exercises([
    Entry { ..empty, name: "No pallets" },
    Entry { ..empty, name: "No lengths", pallets: [pallet(1000, 318)] },
    Entry { ..empty, name: "Lengths", pallets: [pallet(1000, 318, 48)], printed: reload("null") },
    Entry { ..too_heavy, name: "The only pallet", printed: reload(`{"take_off": 1, "hole": 1}`) },
  ]) == CommandResult { stdout: key }
}

test "a printed reload that works stands, even if it isn't the key's" with scenarios {
  run = run_exercises([
    machinery().printing(reload(`{"move": 2, "to_in": 453, "hole": 7}`)),
    machinery().printing(reload(`{"move": 2, "to_in": 400, "hole": 7}`)),
    machinery().printing(reload(`{"move": 2, "to_in": 228, "hole": 1}`)),  // They touch.
    rows(heavy_in_front).printing(reload(`{"swap": [10, 1], "hole": 5}`)),
    rows(List.filled(13, 5000)).printing(reload("null")),
    balanced().printing(reload("null")),
  ])
  expect corrections_in(run) == []
}

test "a printed take-off is corrected if a move or a swap would do" with scenarios {
  run = run_exercises([
    machinery().printing(reload(`{"take_off": 2, "hole": 7}`)),
    machinery().printing(reload(`{"take_off": 2, "hole": 3}`)),
    rows(heavy_in_front).printing(reload(`{"take_off": 1, "hole": 1}`)),
  ])
  expect corrections_in(run) == [
    "reload: printed take off pallet 2 and use hole 7, "
      + "should be move pallet 2 to 453 in and use hole 7",
    "reload: printed take off pallet 2 and use hole 3, "
      + "should be move pallet 2 to 453 in and use hole 7",
    "reload: printed take off pallet 1 and use hole 1, "
      + "should be swap pallets 3 and 7 and use hole 1",
  ]
}

test "where only a take-off would do, any that works stands" with scenarios {
  run = run_exercises([
    overweight().printing(reload(`{"take_off": 6, "hole": 15}`)),
    overweight().printing(reload(`{"take_off": 6, "hole": 1}`)),
  ])
  expect corrections_in(run) == [
    "reload: printed take off pallet 6 and use hole 1, should be take off pallet 8 and use hole 14",
  ]
}

test "a wrong printed reload is corrected" with scenarios {
  (written, words) = each(
    (`{"move": 2, "to_in": 400, "hole": 8}`, "move pallet 2 to 400 in and use hole 8"),
    (`{"move": 2, "to_in": 227, "hole": 1}`, "move pallet 2 to 227 in and use hole 1"),
    (`{"move": 2, "to_in": 10000, "hole": 1}`, "move pallet 2 to 10000 in and use hole 1"),
    (`{"move": 3, "to_in": 400, "hole": 7}`, "move pallet 3 to 400 in and use hole 7"),
    (`{"swap": [9, 1], "hole": 3}`, "swap pallets 1 and 9 and use hole 3"),
    (`{"swap": [2, 2], "hole": 3}`, "swap pallets 2 and 2 and use hole 3"),
    (`{"take_off": 3, "hole": 3}`, "take off pallet 3 and use hole 3"),
    (`{"take_off": 2, "hole": 16}`, "take off pallet 2 and use hole 16"),
    ("null", "none"),
  )
  expect corrections_in(run_exercises([machinery().printing(reload(written))]))
    == ["reload: printed {words}, should be move pallet 2 to 453 in and use hole 7"]
}

test "a reload's correction comes last, and may be to none" with scenarios {
  printed = `{"reload": {"take_off": 1, "hole": 11}, "recommended_hole": 1}`
  expect corrections_in(run_exercises([
    balanced().printing(printed),
    rows(List.filled(13, 5000)).printing(printed),
  ]))
    == [
      "recommended hole: printed 1, should be 11",
      "reload: printed take off pallet 1 and use hole 11, should be none",
      "recommended hole: printed 1, should be none",
      "reload: printed take off pallet 1 and use hole 11, should be none",
    ]
}
