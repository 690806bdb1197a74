# Reviews

## 2027-01-07, second review, of e15f6f5
**No bug found in any key.** This looked where the review below didn't: at printed answers, the C module
and the command line. One harmless exit code differs from README.md, and is under "Noticed".

### Tried, on the built program
- 30,000 random exercises with printed answers, on odd rigs (1 to 10,000 in long, weights up to a billion
  pounds), against a new model in exact fractions. Every correction and its reason, the count, the
  `--holes` table and the old loads agreed. That includes over 4,000 printed reloads, on trailers of up to
  30 in. The C module passed all its checks, and a second run found nothing to correct.
- `--scale` with each mix of `--holes` and `--compare`, on those exercises. It changed no other line.
- The C module's process killed partway through a key, a 15 s pause, a slow reader and 16 runs at once.
  Each gave the whole key, unchanged. A missing main.foreign, or a library in it that's cut short, gives a
  message, no key and exit code 2.
- About 30 command lines, including odd file names, a link to the program and an empty environment.
- Numbers such as `3.4e4`, `34,000` and 2^64 + 34,000, names repeated by way of an escape, and one
  workbook inside another. Each was refused.
- 9,999 pallets with lengths (1.2 s), 100 exercises of 10,000 holes with `--holes` (4.4 s), and 50,000 rigs.
- The 22 cases in examples.jsonl and ticket.jsonl give their expected keys and exit codes.

### For the owner to decide
These are all as README.md has them. Each uses the example's van, and its highway limits in hole 11 unless
it says otherwise.
1. **A recommended hole can be on the point of tipping.** With 12,000 lb at 630 in, in hole 1, the key says
   "slide the axles back to hole 6". That leaves just 267 lb of a 26,000 lb trailer on the fifth wheel.
   A workbook can't set a least weight there.
2. **The scale's line can hide an overload that a real scale would show.** 40,108 lb at 244 in puts
   34,013 lb on the drives, which is nearest 34,020. The line says 34,000, so that it adds up, and a
   trainee who goes by it calls the truck legal. This bears on the open question in NOTES.md.
3. **A limit that's forgotten can turn a right answer into a wrong one.** With only the steer and drive
   limits, 60,000 lb at 400 in is "workable" at 92,600 lb gross, and a printed `"legal": false` is corrected
   to yes. The only sign is that two rows of the table show no limit.
4. **A printed hole stands even where the key recommends another.** With 40,000 lb at 318 in, the key says
   "stay in hole 11", and leaves a printed `"recommended_hole": 15`, which has the trainee slide for nothing.

### Noticed
- `--help > /dev/full` exits with 101, where README.md gives 3 for lost output. A lost key does give 3.
- The old loads that `--compare` shows needn't add up. For 40,000 lb at 318 in, in hole 10, they make
  72,599 against a gross of 72,600. legacy/axle.h says so, but README.md doesn't.
- A mistake such as "exercise Coils: pallet 1 is behind the trailer" names the exercise only by its title,
  which two exercises may share.
- The owner has already settled case 4 of the review below, a load that's over by a fraction (fb31ab4).

## 2027-01-07, of 97a2b67
**No bug found.**

### Tried, on the built program
- 12,000 random exercises on odd rigs (2 to 10,000 in long, weights from 0 to a billion pounds, limits
  within a pound of a load), against a new model in exact fractions. The loads, holes, advice, reloads and
  scale's lines all agreed, and `--scale` changed no other line.
- About 80 odd workbooks: cut short, doubled, in other encodings, with repeated or misspelled names, with
  `null` or the wrong kind of value, and with control characters in a title. Each was read rightly or
  refused with exit code 2, as was one bad exercise after 500 good ones.
- A workbook reached by a link or a pipe, one overwritten during the run, the key piped back in, and
  output that was closed or ran out of room.
- 100,000 exercises of 26 pallets, each with a search for a reload, took 6 s.

### For the owner to decide
These are all as README.md or NOTES.md has them. Each uses the example's van, and its highway limits in
hole 11 unless it says otherwise.
1. **A halfway load can go down on the scale's line,** though the ticket says that it goes up. 30,008 lb
   at 300 in gives loads of 11,340, 25,270 and 25,998, and the scale shows drive 25,260, so that the three
   add up to its gross. With 30,000 to 39,999 lb there, a group misses its nearest step in 34% of cases,
   and a half goes down in 7%. This is the open question in NOTES.md.
2. **A reload may be one that a crew can't make in one move.** With eight 5,000 lb pallets, 48 in long and
   packed from the nose, in hole 1, the key says "move pallet 7 to 445 in". Pallet 8 fills the trailer's
   width and is in the way.
3. **A printed reload may leave cargo behind for no reason.** In the example's third exercise,
   `{"take_off": 2, "hole": 7}` stands uncorrected. It drops 24,000 lb, where a move of 47 in would do.
4. **A load that's over by a fraction of a pound passes.** 40,531 lb at 247 in puts 34,000.3 lb on the
   drives. The key says "stay in hole 11", and corrects a printed `"legal": false` to yes.
5. **Advice to take weight off can be little help.** 47,000 lb at 60 in and 500 lb at 600 in is 100 lb
   over the gross limit, and gets just "take weight off", though the drives are over by 20,709 lb. A lone
   50,000 lb pallet with a length gets "take off pallet 1", which leaves the truck empty.
6. **Pallets with no lengths aren't checked for room.** Two of 10,000 lb, both centered on the very nose,
   are accepted, so a mistyped place can go unnoticed.

### Noticed
The search for a reload is slow when rounding alone rules out thousands of holes. It took 71 s for 200
pallets of 1 lb on a 10,000 in trailer with 5,000 holes, where the exact steer load was 0.7 lb over its
limit in each. No real truck is like that: the same case on a 636 in trailer took 0.05 s.
