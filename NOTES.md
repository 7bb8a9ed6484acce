# Notes

## Open questions
None.

## Rules that must always hold
1. A dose adds all of its nutrient mass, and never lowers a level.
2. A water change swaps just its share of the water, so each level ends between what it was and
   what the new water has.
3. A top-up never changes a level.
4. Events are replayed in time order, each once. A water change comes before a dose with the same
   timestamp, whichever was written first.
5. No line is skipped. An unknown fertilizer, an impossible amount, a test that's a mistake or
   anything else that can't be read is reported with its line, and then no levels are shown.
6. A reading sets just the nutrients that it lists, and never wipes out a dose or a water change
   that shares its timestamp.
7. Taking the unrounded Per day steadily out of the tank since the previous reading, through the
   same doses and changes, arrives at the reading.
8. A repeating line's event happens exactly once on each of its days, and on no other.
9. A repeating line that's a mistake is reported just once, with its line, and then no levels are
   shown.
10. No report counts one fertilizer, or one water, twice at a timestamp.
11. A line with a forbidden control code or a stray byte-order mark is reported with its number, and
    then no levels are shown.
12. A use per day is shown just when it rests on at least 6 counted hours.

## Other rules
- A dose, a change or a top-up of 0 is an impossible amount, as is one larger than the tank. A
  powder is compared with the weight of the tank's water.
- No level can be above 1,000,000 mg/L, and no fertilizer has more than 1000 mg of a nutrient in a
  g or a mL. Only the first dose that takes a level past that is reported, once every line can be
  read.
- A liquid dose doesn't add to the tank's volume.
- A timestamp is `YYYY-MM-DD HH:MM` on the user's own clock, with no time zone. The time is
  required, since a guess could put a dose on the wrong side of a water change.
- Among events with the same timestamp, the tests come first in their written order, then the
  changes in theirs, and then the doses and top-ups in theirs. Each time of a repeating line goes
  where it would if it were typed out at that line.
- A double is reported once, along with the log's other mistakes. The earlier line counts if it can
  be read, even if it's a double itself. Fertilizers and waters are told apart by their names, and
  not by their contents.
- A test that repeats a nutrient at one timestamp is reported along with the log's other mistakes,
  even if the two readings agree. The earlier line counts if it can be read, even if it's a repeat
  itself. A test with `every ... until ...` can't be read, so it doesn't count.
- In `every N days until DATE`, the words are in lower case, N may have leading zeros, and `day` and
  `days` both go with any N.
- A number may have a decimal point, with nothing but zeros after six places. Commas and exponents
  are refused.
- Names have to match exactly, including their case. A fertilizer's or a water's can have spaces,
  but no colon. A unit's case is free.
- A nutrient that isn't on the `start` line is a mistake, and so is anything that the tank file
  gives twice.
- The tank file's lines are compared with each other only once all of them can be read, and the log
  is checked only once the tank file has no mistakes.
- Both files are UTF-8, and their lines end with LF or CR LF. Any other ASCII control code but a tab
  is forbidden, including DEL, a form feed and a CR that ends the file. All of that goes for blank
  lines and comments too, since damage that begins in one may have replaced the lines after it.
- A byte-order mark anywhere but a file's very start is a mistake, even in a comment. The line's
  message says `byte-order mark`, whatever else is wrong with it.
- Every figure is shown to three places, with a half going away from zero, and never as `-0.000`.
- Estimate is the level in the first table's row before the test, which was rounded up in the ninth
  place at each event. Used, Per day and the averages are worked out with no rounding at all.
