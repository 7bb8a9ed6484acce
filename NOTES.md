# Notes

## Open questions
None.

## Rules that must always hold
1. A dose adds all of its nutrient mass, and never lowers a level.
2. A water change swaps just its share of the water, so each level ends between what it was and
   what the new water has.
3. A top-up never changes a level.
4. A reading sets just the nutrients that it lists.
5. Each line's event happens exactly once, or for a routine, once on each of its days and on no
   other.
6. Events are replayed in time order. At one timestamp a test comes first, and then a water change,
   whichever was written first. So a reading never wipes out a dose or a change that shares its
   timestamp, and a change never dilutes such a dose.
7. No line is skipped. A line that's a mistake is reported just once, with its number, and then no
   levels are shown. That goes for an unknown fertilizer, an impossible amount, a wrong test or
   routine, a forbidden control code, a stray byte-order mark and anything else that can't be read.
8. No report counts one fertilizer, or one water, twice at a timestamp.
9. A use per day is shown just when it rests on at least 6 counted hours. Taking it steadily out of
   the tank since the previous reading, unrounded and through the same doses and changes, arrives
   at the reading.

## Other rules
SPEC.md and README.md give the rest.

Amounts and names:
- A number may have a decimal point, with nothing but zeros after six places. Commas and exponents
  are refused.
- No fertilizer has more than 1000 mg of a nutrient in a g or a mL.
- To tell whether a dose is more than the whole tank, a powder is compared with the weight of the
  tank's water.
- A liquid dose doesn't add to the tank's volume.
- Names have to match exactly, including their case. A fertilizer's or a water's can have spaces,
  but no colon. A unit's case is free.
- In `every N days until DATE`, the words are in lower case, N may have leading zeros, and `day` and
  `days` both go with any N.

Mistakes:
- A nutrient that isn't on the `start` line is a mistake, and so is anything that the tank file
  gives twice.
- The tank file's lines are compared with each other only once all of them can be read, and the log
  is checked only once the tank file has no mistakes. A dose that takes a level past its limit is
  reported only once the log has no other mistake.
- A double is reported along with the log's other mistakes. The earlier line counts if it can be
  read, even if it's a double itself. A test with a routine can't be read, so it doesn't count.
  Fertilizers and waters are told apart by their names, and not by their contents.
- The forbidden control codes include DEL, a form feed and a CR that ends the file, even on a line
  that's otherwise blank.
- If a line has a stray byte-order mark, its message says `byte-order mark`, whatever else is wrong
  with it.

Figures:
- No figure is shown as `-0.000`.
