# Reviews

## 2027-01-07, of 97a2b67
**No bug found.**

### Tried, on the built program
- 12,000 random exercises on odd rigs (2 to 10,000 in long, weights from 0 to a billion pounds, limits
  within a pound of a load), against a new model in exact fractions. The loads, holes, advice, reloads and
  scale's lines all agreed, and `--scale` changed no other line.
- About 80 odd workbooks: cut short, doubled, in other encodings, with repeated or misspelled names, with
  `null` or the wrong kind of value, and with control characters in a title. Each was read rightly or
  refused with exit code 2, as was one bad exercise after 500 good ones.
- A workbook reached by a link or a pipe, one overwritten during the run, the key piped back in, and
  output that was closed or ran out of room.
- 100,000 exercises of 26 pallets, each with a search for a reload, took 6 s.

### For the owner to decide
These are all as README.md or NOTES.md has them. Each uses the example's van, and its highway limits in
hole 11 unless it says otherwise.
1. **A halfway load can go down on the scale's line,** though the ticket says that it goes up. 30,008 lb
   at 300 in gives loads of 11,340, 25,270 and 25,998, and the scale shows drive 25,260, so that the three
   add up to its gross. With 30,000 to 39,999 lb there, a group misses its nearest step in 34% of cases,
   and a half goes down in 7%. This is the open question in NOTES.md.
2. **A reload may be one that a crew can't make in one move.** With eight 5,000 lb pallets, 48 in long and
   packed from the nose, in hole 1, the key says "move pallet 7 to 445 in". Pallet 8 fills the trailer's
   width and is in the way.
3. **A printed reload may leave cargo behind for no reason.** In the example's third exercise,
   `{"take_off": 2, "hole": 7}` stands uncorrected. It drops 24,000 lb, where a move of 47 in would do.
4. **A load that's over by a fraction of a pound passes.** 40,531 lb at 247 in puts 34,000.3 lb on the
   drives. The key says "stay in hole 11", and corrects a printed `"legal": false` to yes.
5. **Advice to take weight off can be little help.** 47,000 lb at 60 in and 500 lb at 600 in is 100 lb
   over the gross limit, and gets just "take weight off", though the drives are over by 20,709 lb. A lone
   50,000 lb pallet with a length gets "take off pallet 1", which leaves the truck empty.
6. **Pallets with no lengths aren't checked for room.** Two of 10,000 lb, both centered on the very nose,
   are accepted, so a mistyped place can go unnoticed.

### Noticed
The search for a reload is slow when rounding alone rules out thousands of holes. It took 71 s for 200
pallets of 1 lb on a 10,000 in trailer with 5,000 holes, where the exact steer load was 0.7 lb over its
limit in each. No real truck is like that: the same case on a 636 in trailer took 0.05 s.
