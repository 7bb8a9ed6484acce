# aquadose

Replays an aquarium's log of doses, water changes and top-ups, and estimates each nutrient's
concentration at full volume after every event. It ignores what plants absorb.

    stet release -o out/aquadose
    out/aquadose examples/tank.txt examples/log.txt

That prints:

    Estimated mg/L at full volume (120 L), ignoring what plants absorb

    Time              Line  Event                    NO3       K     Fe
                            start                 10.000   5.000  0.000
    2027-01-04 09:00     1  dose 1.5 g KNO3       17.663   9.838  0.000
    2027-01-05 09:00     2  dose 10 mL Trace Mix  17.663   9.838  0.100
    2027-01-07 20:00     3  top-up 3 L            17.663   9.838  0.100
    2027-01-10 10:00     5  change 50% tap        11.331   5.919  0.050
    2027-01-10 10:00     4  dose 1.5 g KNO3       18.994  10.756  0.050
    2027-01-17 10:00     6  change 30 L RO        14.245   8.067  0.038

## The tank file

    volume: 120 L
    start: NO3 10 mg/L, K 5 mg/L, Fe 0 mg/L

    fertilizer KNO3: NO3 613 mg/g, K 387 mg/g
    fertilizer Trace Mix: Fe 1.2 mg/mL

    water tap: NO3 5 mg/L, K 2 mg/L
    water RO: pure

- `start` lists every nutrient to track, each by a one-word name. `ppm` may be written for `mg/L`.
- A `fertilizer` is a powder (`mg/g`) or a liquid (`mg/mL`). A label's 5% is 50 mg/g, or about
  50 mg/mL.
- A `water` is what a change refills the tank with.
- A nutrient that a fertilizer or a water doesn't list counts as 0.

## The log

    2027-01-04 09:00 dose 1.5 g KNO3
    2027-01-05 09:00 dose 10 mL Trace Mix
    2027-01-07 20:00 top-up 3 L
    2027-01-10 10:00 dose 1.5 g KNO3   # replayed after the change below
    2027-01-10 10:00 change 50% tap
    2027-01-17 10:00 change 30 L RO

Each line has a date, a time and an event:

| Event | Amount |
|-|-|
| `dose AMOUNT FERTILIZER` | `g` of a powder, or `mL` of a liquid |
| `change AMOUNT WATER` | `%` of the tank, or `L` |
| `top-up AMOUNT` | `L` of pure water, and it may be left out |

Lines may be in any order. They're replayed by time, and a water change goes before a dose with the
same timestamp. In both files, a comment begins with a `#` that starts the line or stands alone.

## Mistakes

An unknown name, an impossible amount or a line that can't be read is reported with its line, and
no levels are shown:

    log.txt:1: unknown fertilizer "KN03" (the tank file has KNO3, Trace Mix)
    log.txt:3: impossible amount 150 L: it's more than the tank's 120 L of water
    aquadose: no levels are shown, since they could be wrong

The exit code is 1 for such a mistake, 2 for a wrong command line or a file that can't be opened,
and 3 if the report couldn't be written.

## What's proved, and what's tested

Proved, for the events and numbers that were read from the files:
- A dose adds its nutrient mass, and never lowers a level. A water change swaps just its share, and
  leaves each level between the old water's and the new. Each result is exact, or rounded up by less
  than 0.000000001 mg/L.
- A top-up leaves every level as it was.
- A replay that finishes has applied each event once, in time order, and no dose before a water
  change with the same timestamp.
- The checks on a dose, a change or a top-up accept just the amounts that are above 0 and no more
  than the whole tank.

Only tested: reading the two files, which includes finding their lines, looking up names and passing
each amount to its check; the messages and their line numbers; and rounding and printing the table.
The whole command is also compared with a separate model on generated logs, and run on a log of
300,000 events.
