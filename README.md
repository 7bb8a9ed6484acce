# aquadose

Replays an aquarium's log of doses, water changes and top-ups, and estimates each nutrient's
concentration at full volume after every event. It ignores what plants absorb, but if you log your
test-kit readings, it goes on from each one and shows what the tank uses.

    stet release -o out/aquadose
    out/aquadose examples/tank.txt examples/log.txt

That prints:

    Estimated mg/L at full volume (120 L), ignoring what plants absorb

    Time              Line  Event                    NO3       K     Fe
                            start                 10.000   5.000  0.000
    2027-01-04 09:00     1  dose 1.5 g KNO3       17.663   9.838  0.000
    2027-01-05 09:00     2  dose 10 mL Trace Mix  17.663   9.838  0.100
    2027-01-07 20:00     3  top-up 3 L            17.663   9.838  0.100
    2027-01-10 10:00     5  change 50% tap        11.331   5.919  0.050
    2027-01-10 10:00     4  dose 1.5 g KNO3       18.994  10.756  0.050
    2027-01-17 10:00     6  change 30 L RO        14.245   8.067  0.038

## The tank file

    volume: 120 L
    start: NO3 10 mg/L, K 5 mg/L, Fe 0 mg/L

    fertilizer KNO3: NO3 613 mg/g, K 387 mg/g
    fertilizer Trace Mix: Fe 1.2 mg/mL

    water tap: NO3 5 mg/L, K 2 mg/L
    water RO: pure

- `start` lists every nutrient to track, each by a one-word name. `ppm` may be written for `mg/L`.
- A `fertilizer` is a powder (`mg/g`) or a liquid (`mg/mL`). A label's 5% is 50 mg/g, or about
  50 mg/mL.
- A `water` is what a change refills the tank with.
- A nutrient that a fertilizer or a water doesn't list counts as 0.

## The log

    2027-01-04 09:00 dose 1.5 g KNO3
    2027-01-05 09:00 dose 10 mL Trace Mix
    2027-01-07 20:00 top-up 3 L
    2027-01-10 10:00 dose 1.5 g KNO3   # replayed after the change below
    2027-01-10 10:00 change 50% tap
    2027-01-17 10:00 change 30 L RO

Each line has a date, a time and an event:

| Event | Amount |
|-|-|
| `dose AMOUNT FERTILIZER` | `g` of a powder, or `mL` of a liquid |
| `change AMOUNT WATER` | `%` of the tank, or `L` |
| `top-up AMOUNT` | `L` of pure water, and it may be left out |
| `test NUTRIENT AMOUNT, ...` | `mg/L` or `ppm`, from 0 to 1,000,000 |

Lines may be in any order. They're replayed by time, and at one timestamp the tests come first, then
the water changes, and then the rest. In both files, a comment begins with a `#` that starts the
line or stands alone.

## Repeating a line

    2027-01-04 09:00 every 7 days until 2027-03-29 dose 1.5 g KNO3

`every N days until DATE` may stand between the time and a dose, a change or a top-up. The event
happens at the line's timestamp, and again every N days at the same time of day, up to and including
DATE.

- N is written in digits alone, and is from 1 to 365. `day` may be written for `days`.
- DATE is `YYYY-MM-DD`. It needn't be one of those days. It may be the line's own date, but no
  earlier.
- A line that would happen more than 1,000 times is a mistake, since its year is likely mistyped. So
  is a repeating test, since each reading has to be measured.

Each time has its own row, with the line's number, and counts toward the readings' figures. It's
replayed just as if it were typed out at that line, so a repeating dose still comes after a test or
a water change with its timestamp.

To skip a day, end the line before it and start another after it. These skip February 1:

    2027-01-04 09:00 every 7 days until 2027-01-25 dose 1.5 g KNO3
    2027-02-08 09:00 every 7 days until 2027-03-29 dose 1.5 g KNO3

## Tests, and what the tank uses

    2027-01-10 09:00 test NO3 12 mg/L, K 8 ppm

A test lists one or more of the tracked nutrients, as the `start` line does. Each of those levels
becomes its reading, and the replay goes on from there. A nutrient can be read only once at one
timestamp.

If the log has a test, a second table follows the first. For this log:

    2027-01-03 09:00 test NO3 12 mg/L
    2027-01-03 09:00 change 50% tap
    2027-01-04 09:00 dose 1.5 g KNO3
    2027-01-10 09:00 test NO3 9 mg/L

the report ends with:

    Readings in mg/L, against the estimate just before each

    Time              Line  Nutrient  Estimate  Reading    Used  Per day
    2027-01-03 09:00     1  NO3         10.000   12.000  -2.000        -
    2027-01-10 09:00     4  NO3         16.163    9.000   7.163    1.023

    NO3: average use 1.023 mg/L per day

- Used is Estimate minus Reading. It's negative if the tank gained, as from fish food.
- Per day is the steady daily loss, since that nutrient's previous reading, that explains Used. A
  water change hides part of what was lost before it, so it multiplies the days counted so far by
  the share of the water that stays: 4 days, a 50% change and 3 more days count as 5.
- Per day is `-` for a first reading, and if it would rest on less than 6 counted hours, unrounded.
  Over so short a time, it would mostly be your kit's error.
- A nutrient's average is its total Used over its total counted days, leaving out just its first
  reading. It gets none if that total is under 6 hours.

The first table never subtracts this use.

## Mistakes

An unknown name, an impossible amount or a line that can't be read is reported with its line, and
no levels are shown:

    log.txt:1: unknown fertilizer "KN03" (the tank file has KNO3, Trace Mix)
    log.txt:3: impossible amount 150 L: it's more than the tank's 120 L of water
    aquadose: no levels are shown, since they could be wrong

So is a double, since the log can't say which line you meant. That's a line that doses the same
fertilizer as an earlier line, or changes with the same water, at one of its timestamps, whatever
the amounts. The message gives the first timestamp that's shared, and the first line that has it:

    log.txt:2: fertilizer "KNO3" was already dosed at 2027-01-18 09:00, on line 1

For two real doses or changes, give one a later minute. Different fertilizers, different waters,
top-ups, and a fertilizer and a water with one name may share a timestamp.

In both files, a line is a mistake if it has an ASCII control code other than a tab or its own
ending, or a byte-order mark that isn't at the file's very start. Either could hide a dose, even in
a comment.

The exit code is 1 for such a mistake, 2 for a wrong command line or a file that can't be opened,
and 3 if the report couldn't be written. If its reader stops early, as `head` does, the command ends
quietly with 141.

## Limits

- A reading is taken to be at full volume, so test after topping up.
- A test that's made after a change or a dose needs a later timestamp, or it's replayed before them.
- A water change is taken to start and end at full volume. If the tank was low, the estimate can be
  off either way.
- A nutrient that's left off a water or a fertilizer counts as 0, so forgetting one makes the
  estimate too low, with no warning.
- A powder's nutrients may add up to more than 1000 mg/g, since you could track both N and NO3.
- A line that's out of time order gets no warning, so a mistyped year moves its event.
- A repeating line is replayed up to its DATE, even if that's still to come, so the last row may not
  be today's.
- A double at another time isn't caught, even if it's a minute later. Both lines happen.
- A comment that holds an event gets no warning. If the log ends in a comment with no line ending,
  an event that's added by `>>` becomes part of it.
- A trace dose can show as 0.000, though it's counted toward later rows.
- A use per day needs 6 counted hours, so tests that are close together, or soon after a complete
  change, show none.
- Rounding can leave Used 0.001 from the shown Estimate minus Reading.
- `Flourish # 2` is read as `Flourish`, since a `#` that stands alone begins a comment.

## What's proved, and what's tested

Proved about reading the files:
- Only blank lines and comments are skipped. Every other line is read once, under its own number.
- A file is refused if any of it isn't UTF-8, or has an ASCII control code other than a tab and a
  line's LF or CR LF, or a byte-order mark anywhere but its very start. That goes for comments too,
  and each such line is reported under its own number. Damage that leaves readable lines can't be
  seen, as when a file is cut short between two lines, or just before a comma in a list of
  nutrients.
- If the tank file is accepted, the volume, the starting levels and each fertilizer and water are
  what its lines say. Each amount goes to its own nutrient, and one that isn't listed is 0.
- Each line of the log that doesn't repeat becomes one event, with that line's time and amount, and
  the contents of the fertilizer or water that it names. A test has the readings that it lists, in
  their written order.
- A repeating line's event happens exactly once on each of its days, at the line's time of day, and
  at no other time. Each has the line's number, and its words without `every ... until ...`.
- As the log is read, these lines are refused and no others, each just once and under its own
  number:
  - a line that can't be read, or has an unknown name or the wrong unit;
  - a dose, a change or a top-up whose amount isn't above 0, or is more than the whole tank;
  - a test that lists nothing, has a reading outside its range, or lists a nutrient that was already
    read at that timestamp;
  - a line that doses a fertilizer, or changes with a water, at a timestamp when an earlier line
    that can be read does too;
  - a repeating line that's a test, would happen more than 1,000 times, or breaks the rules for N
    and DATE.

Proved about the replay:
- A dose adds its nutrient mass, and never lowers a level. A water change swaps just its share, and
  leaves each level between the old water's and the new. Each result is exact, or rounded up by less
  than 0.000000001 mg/L.
- A top-up leaves every level as it was.
- A test sets each level that it lists to its reading, and leaves the others as they were.
- Each event is applied once, in time order. At one timestamp the tests come first, then the water
  changes, and then the doses and top-ups, each in their written order. So a reading never wipes out
  a dose or a change that shares its timestamp.
- The replay stops at the first dose that takes a level above 1,000,000 mg/L, and at nothing else.

Proved about what the tank uses:
- Each reading is compared once, in replay order. Its Estimate is the replay's level just before it.
- Used, the counted days and their totals are worked out with no rounding. So Used starts from a
  level that can be a little below the replay's, by at most 0.000000001 mg/L for each event since
  the previous reading.
- Taking the unrounded Per day steadily out of the tank since the previous reading, through the same
  doses and changes, arrives exactly at the reading. The counted days between two readings of a
  nutrient are always above 0.
- Each row of the second table shows its reading's Estimate, Reading, Used and Per day to three
  places, with a half going away from zero. Per day is `-` just for a first reading, or one with
  under 6 counted hours. So it's never more than four times the size of Used, apart from rounding.
- Just those nutrients that have 6 counted hours in all get a line for their average.

Proved about the whole command:
- The first table shows the replay of the two files that were given. It has a row for each event,
  with its line number, its words (unless it's a test) and the levels after it, rounded to three
  places with a half going up. If the log has no test, nothing follows it.
- No report counts one fertilizer, or one water, twice at a timestamp.
- If a mistake is found, nothing is printed on standard output and the exit code is 1. Apart from
  `--help`, an exit code of 0 means that the whole report was printed.

The proofs stop here, and the rest is only tested:
- That a valid tank file is accepted, and which lines of a bad one are reported, apart from those
  that aren't plain text. The check for repeats and unknown nutrients is proved, but only once the
  lines have been read.
- The command line, the wording of the messages and printing them, and exit codes 2, 3 and 141.
- Which timestamp and which earlier line a double's message gives.
- Printing the date and time in each row, including each of a repeating line's rows.
- How each unit is spelled, the report's titles, and lining up its columns.
- The words in a test's row, adding the second table and the averages to the report, the figure in
  an average's line, and that no zero has a minus sign.

The claims use Stet's own library to say what a written number, date or time means. They're about
runs that finish, so they don't rule out a crash or running out of memory. A few overflows and
indexes are checked as the program runs, as are a few assumptions in the code, and any of these
would stop it before it showed a level.

The whole command is also compared with a separate model on generated tanks and logs, and run on a
log of 300,000 events, on one of 100,000 readings, on 300 lines that each happen 1,000 times and on
a full disk.
