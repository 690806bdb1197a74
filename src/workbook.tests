import ./samples { cargo_of, highway, pallets_of, simple_van, workbook_of }

fn sample() -> Text {
  workbook_of([
    `{"name": "A", "rig": "van", "limits": "highway", "hole": 3,`
      + `"pallets": [{"weight_lb": 900, "center_in": 24}, {"weight_lb": 700, "center_in": 636}]}`,
  ])
}

test "an exercise gets the rig and the limits that it names" {
  cargo = cargo_of([(900, 24), (700, 636)])
  problem = Problem { rig: simple_van, cargo, limits: highway, hole: 3 }
  expect read(sample()) == [Exercise { name: "A", shipment: :weighed(problem) }]
}

test "each exercise keeps its own limits, hole, pallets and answers, in the workbook's order" {
  book = workbook_of([
    `{"name": "B", "rig": "van", "limits": "none", "hole": 11, "pallets": [],`
      + `"printed": {"legal": false}}`,
    `{"name": "A", "rig": "van", "limits": "highway", "hole": 1,`
      + `"pallets": [{"weight_lb": 900, "center_in": 0}]}`,
  ])
  empty = Problem { rig: simple_van, cargo: cargo_of([]), limits: Limits {}, hole: 11 }
  loaded = Problem { rig: simple_van, cargo: cargo_of([(900, 0)]), limits: highway, hole: 1 }
  expect read(book) == [
    Exercise { name: "B", shipment: :weighed(empty), printed: Printed { legal: false } },
    Exercise { name: "A", shipment: :weighed(loaded) },
  ]
}

test "a printed answer is refused or kept as it was written, and never dropped" {
  name = each(
    "steer_lb",
    "drive_lb",
    "trailer_lb",
    "gross_lb",
    "legal",
    "workable_holes",
    "recommended_hole",
    "reload",
  )
  answer =
    each("null", "true", "false", "0", "5", "0.5", `""`, `"none"`, "[]", "[5]", "[null]", `{}`)
  printed = "\{\"{name}\":{answer}}"
  book = sample().replace(`"hole": 3`, `"hole": 3, "printed": ` + printed)
  exercises = read(book) catch BadWorkbook(_) { return }
  expect json.encode(exercises[0].printed) == printed
}

test "a limit is refused or kept as it was written, and never dropped" {
  name = each("steer_lb", "drive_lb", "trailer_lb", "gross_lb", "span_in")
  value = each("null", "true", "false", "-1", "0", "5", "0.5", `""`, `"5"`, "[]", "[5]", `{}`)
  written = each("\{\"{name}\":{value}}", value)
  book = sample().replace(`"none": {}`, `"none": ` + written)
  using_it = book.replace(`"limits": "highway"`, `"limits": "none"`)

  exercises = read(using_it) catch BadWorkbook(_) {
    // It's just as much a mistake in a set that no exercise uses.
    expect read(book) fails BadWorkbook { .. }
    return
  }

  expect json.encode(exercises[0].shipment.problem().limits) == written
}

test "limits may be written in any order" {
  backward = `{"gross_lb": 4, "trailer_lb": 3, "drive_lb": 2, "steer_lb": 1}`
  book = sample().replace(`"none": {}`, `"none": ` + backward)
  expect read(book.replace(`"limits": "highway"`, `"limits": "none"`))[0].shipment.problem().limits
    == Limits { steer_lb: 1, drive_lb: 2, trailer_lb: 3, gross_lb: 4 }
}

// Returns what's said of the sample after one change.
fn complaint(before: Str, after: Str) -> Text {
  _ = read(sample().replace(before, after)) catch e { return e.message }
  "accepted"
}

test "a mistake is refused, with where it is" {
  expect complaint(`"rig": "van"`, `"rig": "bus"`) == "exercise 1 (A): there's no rig named bus"
  expect complaint(`"limits": "highway"`, `"limits": "city"`)
    == "exercise 1 (A): there are no limits named city"
  expect complaint(`"hole": 3`, `"hole": 11`) == "accepted"
  expect complaint(`"hole": 3`, `"hole": 12`)
    == "exercise 1 (A): there's no hole 12, since the last is 11"
  expect complaint(`"hole": 3`, `"hole": 0`) == "line 7: exercises[0].hole: must be 1 to 10000"
  expect complaint(`"center_in": 636`, `"center_in": 637`)
    == "exercise 1 (A): pallet 2 is behind the trailer"
  expect complaint(`900`, `1000000000`) == "exercise 1 (A): the cargo is over a billion pounds"
  expect complaint(`900`, `-1`)
    == "line 7: exercises[0].pallets[0].weight_lb: must be 0 to 1000000000"
  expect complaint(`900`, `900.5`)
    == "line 7: exercises[0].pallets[0].weight_lb: must be a whole number"
  expect complaint(`gross_lb`, `gros_lb`)
    == "line 6: limits.highway.gros_lb: gros_lb isn't allowed here. Did you mean gross_lb?"
  expect complaint(`"none"`, `"highway"`) == "line 5: limits.highway: appears twice"
  expect complaint(`"gross_lb"`, `"drive_lb"`) == "line 6: limits.highway.drive_lb: appears twice"
  expect complaint(`"hole": 3`, `"hole": 3, "printed": {"leagl": true}`)
    == "line 7: exercises[0].printed.leagl: leagl isn't allowed here. Did you mean legal?"
  expect complaint(`"hole": 3`, `"hole": 3, "printed": {"workable_holes": null}`)
    == "line 7: exercises[0].printed.workable_holes: is null"
  expect complaint(`"hole": 3`, `"hole": 3, "printed": {"recommended_hole": 0}`)
    == "line 7: exercises[0].printed.recommended_hole: must be 1 to 10000"
  expect complaint(`"hole": 3`, `"hole": 3, "printed": {"drive_lb": 9000.5}`)
    == "line 7: exercises[0].printed.drive_lb: must be a whole number"
  expect complaint(`"holes": 11`, `"holes": 21`) == "accepted"
  expect complaint(`"holes": 11`, `"holes": 22`)
    == "line 3: rigs.van.trailer: the last hole is behind the trailer"
  expect complaint(`316`, `637`)
    == "line 3: rigs.van.trailer: the body's center is behind the trailer"
  expect complaint(`"wheelbase_in": 200`, `"wheelbase_in": 0`)
    == "line 2: rigs.van.tractor.wheelbase_in: must be 1 to 10000"
  expect complaint(`"wheelbase_in": 200`, `"wheelbase_in": 9`)
    == "line 2: rigs.van.tractor: the fifth wheel is more than a wheelbase from the drive axles"
  expect complaint(`"kingpin_in": 36,`, "") == "line 3: rigs.van.trailer.kingpin_in: is needed"
  expect complaint(`]}]}`, `]}`) == "line 7: must be JSON, but ends too soon"
}

// The sample with lengths. Its pallets touch each other, and the first touches the nose.
fn with_lengths() -> Text {
  sample().replace(`24}`, `24, "length_in": 48}`).replace(`636}`, `72, "length_in": 48}`)
}

test "pallets are kept if they have lengths" {
  expect read(with_lengths())[0].shipment is :stowed(stowage)
    and stowage.pallets == pallets_of([(900, 24, 48), (700, 72, 48)])
}

test "a mistake in the lengths is refused, with its exercise and pallets" {
  (before, after, message) = each(
    (`72, "length_in": 48`, `72, "length_in": 49`, "exercise 1 (A): pallets 1 and 2 overlap"),
    (`24,`, `23,`, "exercise 1 (A): pallet 1 overhangs an end of the trailer"),
    (
      `72, "length_in": 48`,
      `612, "length_in": 49`,
      "exercise 1 (A): pallet 2 overhangs an end of the trailer",
    ),
    (`72,`, `700,`, "exercise 1 (A): pallet 2 overhangs an end of the trailer"),
    (`72, "length_in": 48`, `72`, "exercise 1 (A): pallet 1 has a length, but pallet 2 doesn't"),
    (`24, "length_in": 48`, `24`, "exercise 1 (A): pallet 2 has a length, but pallet 1 doesn't"),
    (`48}`, `null}`, "line 7: exercises[0].pallets[0].length_in: is null"),
    (`48}`, `0}`, "line 7: exercises[0].pallets[0].length_in: must be 1 to 10000"),
    (`48}`, `10001}`, "line 7: exercises[0].pallets[0].length_in: must be 1 to 10000"),
  )
  expect read(with_lengths().replace(before, after)) fails BadWorkbook { message }
}

fn with_reload(book: Str, written: Str) -> Text {
  book.replace(`"hole": 3`, `"hole": 3, "printed": {"reload":` + written + `}`)
}

test "a printed reload is kept as it was written, even if this truck doesn't have its numbers" {
  written = each(
    `{"move":10000,"to_in":10000,"hole":10000}`,
    `{"move":1,"to_in":0,"hole":2}`,
    `{"swap":[4,1],"hole":7}`,
    `{"swap":[2,2],"hole":7}`,
    `{"take_off":3,"hole":7}`,
    `null`,
  )
  expect json.encode(read(with_reload(with_lengths(), written))[0].printed)
    == `{"reload":` + written + `}`

  no_pallets =
    workbook_of([`{"name": "A", "rig": "van", "limits": "none", "hole": 3, "pallets": []}`])
  expect read(with_reload(each(sample(), no_pallets), written)) fails BadWorkbook {
    message: "exercise 1 (A): a printed reload needs pallets with lengths",
  }
}

// Returns what's said of a printed reload, after its line and path.
fn reload_complaint(written: Str) -> Text {
  _ = read(with_reload(with_lengths(), written)) catch e {
    return e.message.trim_prefix("line 7: exercises[0].printed.reload")
  }

  "accepted"
}

const no_such_form = ": has to be one move (with to_in), swap or take_off"

test reload_complaint {
  `{"hole":7}`                           => no_such_form
  `{"move":1,"hole":7}`                  => no_such_form
  `{"take_off":1,"to_in":5,"hole":7}`    => no_such_form
  `{"take_off":1,"swap":[1,2],"hole":7}` => no_such_form
  `{"take_off":1,"move":null,"hole":7}`  => ".move: is null"
  `{"take_off":1}`                       => ".hole: is needed"
  `{"take_off":1,"take_off":2,"hole":7}` => ".take_off: appears twice"
  `{"take_off":1,"hole":7,"why":1}`      => ".why: the name at column 105 isn't allowed here"
  `{"take_off":0,"hole":7}`              => ".take_off: must be 1 to 10000"
  `{"take_off":1,"hole":0}`              => ".hole: must be 1 to 10000"
  `{"take_off":1,"hole":10001}`          => ".hole: must be 1 to 10000"
  `{"move":10001,"to_in":5,"hole":7}`    => ".move: must be 1 to 10000"
  `{"move":1,"to_in":-1,"hole":7}`       => ".to_in: must be 0 to 10000"
  `{"move":1,"to_in":10001,"hole":7}`    => ".to_in: must be 0 to 10000"
  `{"move":1,"to_in":5.5,"hole":7}`      => ".to_in: must be a whole number"
  `{"swap":[1,0],"hole":7}`              => ".swap[1]: must be 1 to 10000"
  `{"swap":[1],"hole":7}`                => ".swap: has the wrong number of items"
  `{"swap":[1,2,3],"hole":7}`            => ".swap[2]: has the wrong number of items"
  `"none"`                               => ": must be an object"
  `[]`                                   => ": must be an object"
}
