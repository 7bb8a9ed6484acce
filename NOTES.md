# Notes

## Open questions
- **Was the tank full at a water change?** The log doesn't say how much had evaporated, so a change
  is taken to start and end at full volume. If the tank was low, the real change removed a little
  more nutrient than is estimated.
- **Is a nutrient that a water or a fertilizer doesn't list absent from it?** It's taken to be, so
  that nobody has to write a zero for each one.

## Rules that must always hold
1. A dose adds all of its nutrient mass, and never lowers a level.
2. A water change swaps just its share of the water, so each level ends between what it was and
   what the new water has.
3. A top-up never changes a level.
4. Events are replayed in time order, each once. A water change comes before a dose with the same
   timestamp, whichever was written first.
5. No line is skipped. An unknown fertilizer, an impossible amount or anything else that can't be
   read is reported with its line, and then no levels are shown.
