# aquadose

aquadose estimates how much of each nutrient is in a planted aquarium. You keep a log of your doses,
water changes and top-ups, and it shows each nutrient's level at full volume after every one. It
ignores what plants absorb. But if you also log your test-kit readings, it goes on from each one,
and works out what the tank uses in a day.

## A first run

It reads two text files. The tank file says how large the tank is, what levels it starts with, and
what each fertilizer and water contains. This is examples/tank.txt:

    volume: 120 L
    start: NO3 10 mg/L, K 5 mg/L, Fe 0 mg/L

    fertilizer KNO3: NO3 613 mg/g, K 387 mg/g
    fertilizer Trace Mix: Fe 1.2 mg/mL

    water tap: NO3 5 mg/L, K 2 mg/L
    water RO: pure

The log says what you did, and when. This is examples/log.txt:

    2027-01-04 09:00 dose 1.5 g KNO3
    2027-01-05 09:00 dose 10 mL Trace Mix
    2027-01-07 20:00 top-up 3 L
    2027-01-10 10:00 dose 1.5 g KNO3   # replayed after the change below
    2027-01-10 10:00 change 50% tap
    2027-01-17 10:00 change 30 L RO

From the top of this project, build the program and give it the two files:

    stet release -o out/aquadose
    out/aquadose examples/tank.txt examples/log.txt

It prints this report:

    Estimated mg/L at full volume (120 L), ignoring what plants absorb

    Time              Line  Event                    NO3       K     Fe
                            start                 10.000   5.000  0.000
    2027-01-04 09:00     1  dose 1.5 g KNO3       17.663   9.838  0.000
    2027-01-05 09:00     2  dose 10 mL Trace Mix  17.663   9.838  0.100
    2027-01-07 20:00     3  top-up 3 L            17.663   9.838  0.100
    2027-01-10 10:00     5  change 50% tap        11.331   5.919  0.050
    2027-01-10 10:00     4  dose 1.5 g KNO3       18.994  10.756  0.050
    2027-01-17 10:00     6  change 30 L RO        14.245   8.067  0.038

Before you dose by a report, read the [limits that can lead to a wrong
dose](#limits-that-can-lead-to-a-wrong-dose).

## Writing the tank file

- `volume` is the tank's water when it's full, in `L`.
- `start` lists every nutrient to track, each by a one-word name. `ppm` may be written for `mg/L`.
- A `fertilizer` is a powder (`mg/g`) or a liquid (`mg/mL`). A label's 5% is 50 mg/g, or about
  50 mg/mL.
- A `water` is what a change refills the tank with.
- A nutrient that a fertilizer or a water doesn't list counts as 0.

In both files, a comment begins with a `#` that starts the line or stands alone.

## Writing the log

Each line begins with a timestamp, which is `YYYY-MM-DD HH:MM` on your own clock, with no time zone.
The time is required, since a guess could put a dose on the wrong side of a water change. Then comes
one of these events:

| Event | Amount |
|-|-|
| `dose AMOUNT FERTILIZER` | `g` of a powder, or `mL` of a liquid |
| `change AMOUNT WATER` | `%` of the tank, or `L` |
| `top-up AMOUNT` | `L` of pure water, and it may be left out |
| `test NUTRIENT AMOUNT, ...` | `mg/L` or `ppm`, from 0 to 1,000,000 |

Lines may be in any order, since they're replayed by time. At one timestamp the tests come first,
then the water changes, and then the doses and top-ups, each in their written order.

### Routines

A routine is a line that repeats, as this weekly dose does:

    2027-01-04 09:00 every 7 days until 2027-03-29 dose 1.5 g KNO3

`every N days until DATE` may stand between the time and a dose, a change or a top-up. The event
happens at the line's timestamp, and again every N days at the same time of day, up to and including
DATE.

- N is written in digits alone, and is from 1 to 365. `day` may be written for `days`.
- DATE is `YYYY-MM-DD`. It needn't be one of those days. It may be the line's own date, but no
  earlier.
- A line that would happen more than 1,000 times is a mistake, since its year is likely mistyped. A
  test can't be a routine, since each reading has to be measured.

Each time has its own row, with the line's number, and counts toward the readings' figures. It's
replayed just as if it were typed out at that line, so a routine's dose still comes after a test or
a water change with its timestamp.

To skip a day, end the line before it and start another after it. These skip February 1:

    2027-01-04 09:00 every 7 days until 2027-01-25 dose 1.5 g KNO3
    2027-02-08 09:00 every 7 days until 2027-03-29 dose 1.5 g KNO3

### Tests, and what the tank uses

A test lists your kit's readings for one or more of the tracked nutrients, as the `start` line does:

    2027-01-10 09:00 test NO3 12 mg/L, K 8 ppm

Each of those levels becomes its reading, and the replay goes on from there.

If the log has a test, a second table follows the first. For this log:

    2027-01-03 09:00 test NO3 12 mg/L
    2027-01-03 09:00 change 50% tap
    2027-01-04 09:00 dose 1.5 g KNO3
    2027-01-10 09:00 test NO3 9 mg/L

the report ends with:

    Readings in mg/L, against the estimate just before each

    Time              Line  Nutrient  Estimate  Reading    Used  Per day
    2027-01-03 09:00     1  NO3         10.000   12.000  -2.000        -
    2027-01-10 09:00     4  NO3         16.163    9.000   7.163    1.023

    NO3: average use 1.023 mg/L per day

- Estimate is the level in the first table's row before the test.
- Used is Estimate minus Reading. It's negative if the tank gained, as from fish food.
- Per day is the steady daily loss, since that nutrient's previous reading, that explains Used. A
  water change hides part of what was lost before it, so it multiplies the days counted so far by
  the share of the water that stays: 4 days, a 50% change and 3 more days count as 5.
- Per day is `-` for a first reading, and if it would rest on less than 6 counted hours, unrounded.
  Over so short a time, it would mostly be your kit's error.
- A nutrient's average is its total Used over its total counted days, leaving out just its first
  reading. It gets none if that total is under 6 hours.

The first table never subtracts this use.

## Mistakes

An unknown name, an impossible amount or a line that can't be read is reported with its line, and
no levels are shown:

    log.txt:1: unknown fertilizer "KN03" (the tank file has KNO3, Trace Mix)
    log.txt:3: impossible amount 150 L: it's more than the tank's 120 L of water
    aquadose: no levels are shown, since they could be wrong

A dose, a change or a top-up is impossible if its amount isn't above 0, or is more than the whole
tank. So is the first dose that would take a level above 1,000,000 mg/L.

A double is a mistake too, since the log can't say which line you meant. That's a line that doses
the same fertilizer as an earlier line, changes with the same water or reads the same nutrient, at
one of its timestamps, whatever the amounts. For a dose or a change, the message gives the first
timestamp that's shared, and the first line that has it:

    log.txt:2: fertilizer "KNO3" was already dosed at 2027-01-18 09:00, on line 1

For two real doses or changes, give one a later minute. Different fertilizers, different waters,
top-ups, and a fertilizer and a water with one name may share a timestamp.

Both files have to be UTF-8, with lines that end in LF or CR LF. A line is a mistake if it has any
other ASCII control code but a tab, or a byte-order mark that isn't at the file's very start. Either
could hide a dose, even in a comment.

The exit code is 1 for such a mistake, 2 for a wrong command line or a file that can't be opened,
and 3 if the report couldn't be written. If its reader stops early, as `head` does, the command ends
quietly with 141.

## Limits

### Limits that can lead to a wrong dose

None of these gets a warning. Take most care over the first four, which can make the estimate too
low, so that you add too much.

- A nutrient that's left off a water or a fertilizer counts as 0.
- A test that's made after a dose or a change needs a later timestamp, or it's replayed before them.
  A change then dilutes the reading, or a dose is added to it.
- A comment that holds an event is still a comment. If the log ends in a comment with no line
  ending, an event that's added by `>>` becomes part of it.
- A file that's cut short between two lines, or just before a comma in a list of nutrients, can
  still be read.
- `Flourish # 2` is read as `Flourish`, since a `#` that stands alone begins a comment. If you have
  both `Flourish` and `Flourish #2`, the wrong one is counted.
- A line may be out of time order, so a mistyped year moves its event.
- A routine is replayed up to its DATE, even if that's still to come, so the last row may not be
  today's.
- A dose or a change that's logged twice is caught only if both lines have the same timestamp. If
  one is a minute later, both happen.
- A water change is taken to start and end at full volume. If the tank was low, the estimate can be
  off either way.
- A reading is taken to be at full volume, so test after topping up.
- A powder's nutrients may add up to more than 1000 mg/g, since you could track both N and NO3. So a
  mistyped strength may not be caught.

### Rounding, and figures that aren't shown

- Every figure is shown to three places, with a half going away from zero. So a trace dose can show
  as 0.000, though it's counted toward later rows.
- A level is rounded up in its ninth place at each event, while Used, Per day and the averages are
  worked out with no rounding. So Used can be 0.001 from the shown Estimate minus Reading.
- A use per day needs 6 counted hours, so tests that are close together, or soon after a complete
  change, show none.

## What's proved, and what's tested

Stet's compiler proves some rules for every possible input, while a test tries only some inputs. In
short, it's proved that the levels in a report follow from your two files by the rules on this page,
and that a log with a mistake gives no report. The wording of the messages, the report's layout and
the command line are only tested.

These are proved:

- **No line is lost.** Only blank lines and comments are skipped. A file that isn't UTF-8, or has a
  forbidden control code or a stray byte-order mark, is refused, and each such line is reported.
- **The files are read as they're written.** The volume, the levels, the contents, and each event's
  time and amount are what their lines say. A routine happens once on each of its days, and on no
  other.
- **Just the log's wrong lines are refused,** each once and under its own number. So no report
  counts one fertilizer, or one water, twice at a timestamp. The replay itself stops only at the
  first dose that takes a level above 1,000,000 mg/L.
- **Each event is applied once, in the order given above.** A dose adds its nutrient mass, and a
  change swaps just its share of the water. Each result is exact, or rounded up by less than
  0.000000001 mg/L. A top-up changes nothing, and a test sets just the levels that it lists.
- **The first table shows that replay,** with a row for each event and the levels after it.
- **Each row of the second table has its reading's figures.** Taking the unrounded Per day steadily
  out of the tank since the previous reading, through the same doses and changes, arrives exactly at
  the reading. Per day is `-` just for a first reading or one with under 6 counted hours, so it's
  never more than four times the size of Used, apart from rounding. Just those nutrients that have 6
  counted hours in all get a line for their average.
- **A mistake gives no report.** If one is found, nothing is printed on standard output and the exit
  code is 1. Apart from `--help`, an exit code of 0 means that the whole report was printed.

These are only tested:

- The tests check that a valid tank file is accepted, and which lines of a bad one are reported.
  Only the checks for plain text, unknown nutrients and things that are given twice are proved.
- They check the command line, how each unit is spelled, and exit codes 2, 3 and 141. They check the
  messages too, including which timestamp and earlier line a double's gives.
- They check the report's titles and columns, each row's date and time, the words in a test's row,
  and that no zero has a minus sign. They also check that the second table and the averages are
  added to the report, and the figure in an average's line.

The whole command is also compared with a separate model on generated tanks and logs. It's run on
300,000 events, on 100,000 readings, on 300 routines that each happen 1,000 times and on a full
disk.

The proofs use Stet's own library to say what a written number, date or time means. They're about
runs that finish, so they don't rule out a crash or running out of memory. A few overflows, indexes
and assumptions are checked as the program runs, and any that failed would stop it before it showed
a level.

## Working on the code

NOTES.md has the rules that must always hold. `stet test` runs the quick tests, and a change has to
pass `stet prove --thorough` and `stet test --thorough --scripts`. The modules in src/ are these, in
the order that a run goes through them:

| Module | Its job |
|-|-|
| main | It reads the command line and the files, and prints the report or the mistakes. |
| source | It splits a file into lines, and checks that they're plain text. |
| parsing | It collects a file's parsed lines, or else all of their problems. |
| quantity | It reads a number and its unit. |
| setup | It reads the tank file. |
| events | It reads the log. |
| doubles | It refuses the log's doubles. |
| routine | It works out the times when each line happens. |
| replay | It puts the events in order, and applies each. |
| tank | It works out what one event does to the levels. |
| usage | It compares each reading with the estimate. |
| report | It lays out the two tables. |

A module's `_rules` or `_grammar` file defines the terms that its claims use, and is never run.
Those terms, and the model in model.tests, may look like copies of the code. They're kept apart on
purpose, so that one slip can't change both. The `main*.tests` files run the whole command, a topic
to a file, and the scripts in test/ run the built program.
