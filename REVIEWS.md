# Reviews

## 2027-01-06, after repeating lines were added

One minor bug. No wrong figure, panic or slow run was found on any log that a user would type.

### Bug: some control codes are accepted, and one can hide a dose

NOTES.md says that a line with an ASCII control code other than a tab is a mistake, even in a
comment, since damage that begins there may have replaced the lines after it. DEL (0x7F) is such a
code. Here it has replaced the end of a comment and its line ending:

    printf '2027-01-04 09:00 top-up # note\177\177\177\1772027-01-05 09:00 dose 1.5 g KNO3\n' > log
    aquadose examples/tank.txt log

- Right answer: line 1 is reported, no levels are shown, and the exit code is 1. That's what
  happens to a comment with `\001` in it.
- What it did: exit code 0, and a table with only the top-up. NO3 stays at 10.000, where the dose
  would make it 17.663.

A DEL in a nutrient's name is accepted too. So is a form feed or an extra CR at either end of a
line, as in `2027-01-04 09:00 top-up\f`, though those hide nothing. Such damage is unlikely.

### For the owner to decide

README.md or NOTES.md names each of these gaps. Each was tried, and gets no warning. They use
examples/tank.txt.

- **Repeating lines that overlap dose twice.** If one weekly line runs `until 2027-01-18` and its
  successor starts that day at the same time, January 18 has both doses. It's an easy slip when
  changing a routine, and the user may then dose too little, or follow the table and dose twice.
- **A routine runs on into the future.** The last row counts doses and changes that haven't been
  made. A weekly 1.5 g of KNO3 from 2027-01-04 `until 2037-01-18`, mistyped for 2027, is under the
  limit of 1,000 times, and ends at 4025.150 mg/L of NO3.
- **A tie doesn't go by the line's place alone.** A repeating dose on line 1 is replayed after a
  change on line 2. That follows SPEC.md and not the ticket's literal words, and it's the safer
  reading. It's the open question in NOTES.md.
- **A file that's cut short can still be read, even in the middle of a line.** A tank file that ends
  at `fertilizer KNO3: NO3 613 mg/g` has lost its `K 387 mg/g`, so K never rises. A test that's cut
  before a comma loses its later readings.

The owner has already settled the other limits in README.md. Those that can show too low a level
still do: an event that `>>` adds to a comment with no line ending is lost, a dose that's dated last
year is diluted by later changes, a nutrient that's left off a water counts as 0, a change ignores
that the tank was low, and a trace dose shows as 0.000.

### What was tried

- 3,000 generated tanks and logs against a new model in exact fractions, with ties, repeating lines,
  tests, complete changes, leap days, the years 1 to 9998, CR LF and names such as `every 2 days`.
  All 52,116 rows agreed, in both tables and the averages.
- The edges of N and DATE, 1,000 and 1,001 times, and each kind of mistake in a repeating line. Each
  mistake was reported once, with no levels.
- Odd numbers, times and names, the smallest and largest tanks, UTF-16, and an empty log.
- A log cut at every byte, a link, a folder, a pipe, a closed output, and the report as its own log.
- Large logs, one run each. A million events from 1,000 lines took 0.9 s and 539 MB. With 15
  nutrients, 144,000 small changes and weekly tests took 4.5 s, and 30 years of daily tests and
  changes took 0.7 s.

## 2027-01-06, a second look at the same code

No new bug. The DEL bug above is still there. This review looked where that one didn't: at mistyped
files, the tank file's mistakes, the released build and the program's surroundings.

### For the owner to decide

Each of these follows README.md or NOTES.md, and exits with 0 and no warning.

- **A stray space can dose another fertilizer.** Take 100 L, with `Flourish` at 3.2 mg/mL of Fe and
  `Flourish #2` at 20. In `dose 5 mL Flourish # 2`, the `# 2` is a comment, so Fe rises by 0.160
  where 1.000 was meant. A log that's cut short in `Flourish Iron` doses `Flourish` too. Both need
  one name to begin with another, and only the row's Event shows the slip.
- **Lines that are pasted twice happen twice.** Two copies of examples/log.txt in one file turn the
  50% change into 75%, and double each dose. After January 10, NO3 is 25.406 and not 18.994. A
  repeated test is the only thing that would be caught.
- **A test just after a complete change gives a wild use.** With examples/tank.txt, read NO3 on
  January 1, `change 100% RO` at 09:00 a week later, and read 1 ppm at 09:01. Only that minute
  counts, so the report ends with `average use -1440.000 mg/L per day`. The formula is the owner's,
  but nothing shows how few days a figure rests on.
- **Used can be 0.001 away from Estimate minus Reading, on an ordinary routine.** This one is
  harmless. With examples/tank.txt, the log below shows Estimate 12.663, Reading 10.000 and Used
  2.662. The exact level settles just below 12.6625, and only Estimate is rounded up along the way.

      2027-01-03 09:00 every 7 days until 2027-12-26 change 50% tap
      2027-01-04 09:00 every 7 days until 2027-12-27 dose 1.5 g KNO3
      2027-12-26 10:00 test NO3 10 mg/L

One limit that the owner has settled can also show too low a level. A reading of 8 that's taken
after a 50% change with RO, but logged with its timestamp, is diluted to 4.000.

### What was tried

- 20,000 tank files and logs with up to three slips each, such as a lost, added or swapped
  character, or a repeated line, against a new parser and model. The 14,629 that were refused named
  just the right lines. The other 5,371 had the right times, lines and levels in the first table.
- The years 0000 and 9999, a daylight-saving weekend in three time zones, and the largest volume
  with the largest gain and loss in a minute. The released build and `stet build` agreed on these.
- Wide, accented and invisible characters in names, byte order marks in joined files, merge
  markers, two events on one line, one file inside the other, and the two files swapped.
- Wrong command lines, odd file names, a link to itself, a slow named pipe, a terminal, a limit on
  the output's size, and slow readers of the report and of 20,000 mistakes. Nothing was lost
  without an error.
- A log that's replaced while it's read, 400 times. By renaming, each report was of the old log or
  the new. Rewritten in place, it was sometimes read while empty, which shows just the start row.
- Large inputs, one run each, on the released build. Thirty years of hourly changes and doses, with
  15 nutrients and a test at each end, took 9.7 s and 698 MB. 315,000 readings, 2,000 nutrients,
  50,000 fertilizers and a 20 MB comment took under 1 s each.
