// A workbook that can't be used gets a message, exit code 2 and no key. workbook.tests has more of
// the messages.

import server/scenarios { CommandResult }
import ../main { run_exercises, run_main }
import ../samples { workbook_of }
import ./exercises { Entry, coils, example_van, exercise, machinery, pallet }

// This is for the mistakes that an Entry can't hold, which are made by editing the JSON.
const usable = `{"name": "A", "rig": "van", "limits": "highway", "hole": 11, `
  + `"pallets": [{"weight_lb": 40000, "center_in": 236}]}`

fn refusal(message: Str) -> CommandResult {
  CommandResult { exit_code: 2, stderr: "axle-key: book.json: {message}\n" }
}

test "a blank limit is refused, and isn't taken as no limit" with scenarios {
  book = workbook_of([usable]).replace(`"drive_lb": 34000`, `"drive_lb": null`)
  expect run_main(book, "book.json") == refusal("line 5: limits.highway.drive_lb: is null")
}

test "a misspelled limit is refused" with scenarios {
  book = workbook_of([usable]).replace("gross_lb", "gros_lb")
  expect run_main(book, "book.json")
    == refusal("line 6: limits.highway.gros_lb: gros_lb isn't allowed here. Did you mean gross_lb?")
}

test "a mistake anywhere in the workbook means that no key is printed" with scenarios {
  book = workbook_of([usable, usable.replace("highway", "city")])
  expect run_main(book, "book.json") == refusal("exercise 2 (A): there are no limits named city")
}

test "a mistake gives its exercise's number, as names may be shared" with scenarios {
  entry = Entry { ..exercise(example_van, 11, [pallet(40_000, 318)]), name: "Coils" }
  expect run_exercises([entry, entry]).exit_code == 0
  expect run_exercises([entry, Entry { ..entry, pallets: [pallet(40_000, 700)] }])
    == refusal("exercise 2 (Coils): pallet 1 is behind the trailer")
  expect run_exercises([Entry { ..entry, name: "Paper", hole: 16 }, entry])
    == refusal("exercise 1 (Paper): there's no hole 16, since the last is 15")
}

test "pallets that don't fit mean that no key is printed" with scenarios {
  (pallets, message) = each(
    ([pallet(4000, 100, 48), pallet(4000, 148, 49)], "pallets 1 and 2 overlap"),
    ([pallet(4000, 24, 48), pallet(4000, 612, 49)], "pallet 2 overhangs an end of the trailer"),
  )
  expect run_exercises([machinery(), exercise(example_van, 11, pallets)])
    == refusal("exercise 2 (A): {message}")
}

test "if only some pallets have lengths, the first with and the first without are named"
    with scenarios {
  mixed = exercise(example_van, 11, [pallet(4000, 100), pallet(4000, 200, 48), pallet(4000, 300)])
  expect run_exercises([coils(), Entry { ..mixed, name: "Mixed" }])
    == refusal("exercise 2 (Mixed): pallet 2 has a length, but pallet 1 doesn't")
}
