# Notes

## Open questions
- **Was the tank full at a water change?** The log doesn't say how much had evaporated, so a change
  is taken to start and end at full volume. If the tank was low, the real change removed a little
  more nutrient than is estimated.
- **Is a nutrient that a water or a fertilizer doesn't list absent from it?** It's taken to be, so
  that nobody has to write a zero for each one.

## Rules that must always hold
1. A dose adds all of its nutrient mass, and never lowers a level.
2. A water change swaps just its share of the water, so each level ends between what it was and
   what the new water has.
3. A top-up never changes a level.
4. Events are replayed in time order, each once. A water change comes before a dose with the same
   timestamp, whichever was written first.
5. No line is skipped. An unknown fertilizer, an impossible amount or anything else that can't be
   read is reported with its line, and then no levels are shown.

## Other rules
- A dose, a change or a top-up of 0 is an impossible amount, as is one larger than the tank. A
  powder is compared with the weight of the tank's water.
- No level can be above 1,000,000 mg/L, and no fertilizer has more than 1000 mg of a nutrient in a
  g or a mL. Only the first dose that takes a level past that is reported, once every line can be
  read.
- A liquid dose doesn't add to the tank's volume.
- A timestamp is `YYYY-MM-DD HH:MM` on the user's own clock, with no time zone. The time is
  required, since a guess could put a dose on the wrong side of a water change.
- Among events with the same timestamp, the changes come first in their written order, and then the
  doses and top-ups in theirs. Two identical lines are two events.
- A number may have a decimal point, with nothing but zeros after six places. Commas and exponents
  are refused.
- Names have to match exactly, including their case, and can have spaces. A unit's case is free.
- A nutrient that isn't on the `start` line is a mistake, and so is anything that the tank file
  gives twice.
- The log is checked only once the tank file has no mistakes.
- Both files are UTF-8, and their lines end with LF or CR LF. A line with an ASCII control code
  other than a tab is a mistake. All of that goes for comments too, since damage that begins in one
  may have replaced the lines after it.
- Levels are shown to three places, with a half going up.
