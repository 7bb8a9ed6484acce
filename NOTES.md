# Notes

## Open questions
- **Was the tank full at a water change?** The log doesn't say how much had evaporated, so a change
  is taken to start and end at full volume. If the tank was low, the estimate can be off either way.
  Take 100 L at 10 mg/L, of which 10 L has evaporated. Draining 30 L and filling to the top with
  water of 40 mg/L gives 22.7 mg/L, where `change 30 L` shows 19. The alternative is to log the
  liters drained and the liters added, and how low the tank was.
- **Is a nutrient that a water or a fertilizer doesn't list absent from it?** It's taken to be, so
  that nobody has to write a zero for each one. But forgetting the nitrate in tap water then makes
  the estimate too low, with no warning. The alternative is to require every nutrient of a water.
- **May a powder's nutrients add up to more than 1000 mg/g?** They may, since a user could track
  both N and NO3. So a slip such as `NO3 613 mg/g, K 837 mg/g` isn't reported. The alternative is to
  refuse it as an impossible amount.
- **Should a line that's out of time order get a warning?** It gets none. So a dose that's dated
  last year by mistake is replayed first, and every water change dilutes it. Only its place in the
  table shows that.
- **Should a comment that holds a whole event get a warning?** It gets none, since that's how an
  event is crossed out. But if the log ends in a comment with no line ending, an event that's added
  by `>>` becomes part of that comment.
- **Are three places enough for trace elements?** 5 mL of a liquid with 0.009 mg/mL of molybdenum in
  100 L shows as 0.000, though it's counted toward later rows. The alternative is more places, or
  µg/L.

## Rules that must always hold
1. A dose adds all of its nutrient mass, and never lowers a level.
2. A water change swaps just its share of the water, so each level ends between what it was and
   what the new water has.
3. A top-up never changes a level.
4. Events are replayed in time order, each once. A water change comes before a dose with the same
   timestamp, whichever was written first.
5. No line is skipped. An unknown fertilizer, an impossible amount or anything else that can't be
   read is reported with its line, and then no levels are shown.

## Other rules
- A dose, a change or a top-up of 0 is an impossible amount, as is one larger than the tank. A
  powder is compared with the weight of the tank's water.
- No level can be above 1,000,000 mg/L, and no fertilizer has more than 1000 mg of a nutrient in a
  g or a mL. Only the first dose that takes a level past that is reported, once every line can be
  read.
- A liquid dose doesn't add to the tank's volume.
- A timestamp is `YYYY-MM-DD HH:MM` on the user's own clock, with no time zone. The time is
  required, since a guess could put a dose on the wrong side of a water change.
- Among events with the same timestamp, the changes come first in their written order, and then the
  doses and top-ups in theirs. Two identical lines are two events.
- A number may have a decimal point, with nothing but zeros after six places. Commas and exponents
  are refused.
- Names have to match exactly, including their case. A fertilizer's or a water's can have spaces,
  but no colon. A unit's case is free.
- A nutrient that isn't on the `start` line is a mistake, and so is anything that the tank file
  gives twice.
- The tank file's lines are compared with each other only once all of them can be read, and the log
  is checked only once the tank file has no mistakes.
- Both files are UTF-8, and their lines end with LF or CR LF. A line with an ASCII control code
  other than a tab is a mistake. All of that goes for comments too, since damage that begins in one
  may have replaced the lines after it.
- Levels are shown to three places, with a half going up.
