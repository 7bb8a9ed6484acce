#!/bin/sh
# Runs the built program, $PROGRAM, on a log far longer than any real one.
set -eu

expect_equal() {
  [ "$1" = "$2" ] || { echo "expected '$2', but got '$1'"; exit 1; }
}

cat > tank <<'END'
volume: 100 L
start: NO3 0 mg/L
fertilizer Nitro: NO3 100 mg/mL
water tap: NO3 4 mg/L
END

# 300,000 events, written newest first, with each dose before the change that shares its timestamp.
awk 'BEGIN {
  for (year = 2999; year >= 2000; year--)
    for (month = 10; month >= 1; month--)
      for (day = 10; day >= 1; day--) {
        date = sprintf("%d-%02d-%02d", year, month, day)
        print date, "20:00 top-up 1 L"
        print date, "09:00 dose 10 mL Nitro"
        print date, "09:00 change 50% tap"
      }
}' > log

# Adding 10 mg/L after each half change with 4 mg/L settles where x = (x + 4) / 2 + 10.
"$PROGRAM" tank log > out
expect_equal "$(awk 'END { print NR }' out)" 300004
expect_equal "$(tail -n 3 out | tr -s ' ')" "2999-10-10 09:00 3 change 50% tap 14.000
2999-10-10 09:00 2 dose 10 mL Nitro 24.000
2999-10-10 20:00 1 top-up 1 L 24.000"

# However many lines are bad, each is reported.
sed 's/Nitro/Nitrate/' log > misspelled
code=0
"$PROGRAM" tank misspelled > out 2> err || code=$?
expect_equal "$code" 1
expect_equal "$(cat out)" ""
expect_equal "$(grep -c '^misspelled:[0-9]*: unknown fertilizer "Nitrate"' err)" 100000

# The counted days are an exact fraction, which each of the 100,000 changes makes longer. The last
# change is complete, so that just 12 hours count, and it leaves 4 mg/L.
cat log - > tested <<'END'
1999-12-31 09:00 test NO3 0 mg/L
3000-01-01 09:00 change 100% tap
3000-01-01 21:00 test NO3 3 mg/L
END

"$PROGRAM" tank tested > out
expect_equal "$(tail -n 3 out | tr -s ' ')" "3000-01-01 21:00 300003 NO3 4.000 3.000 1.000 2.000

NO3: average use 2.000 mg/L per day"

# An average over 100,000 readings. Each is 12 hours after a change, and 12 before the next, so it
# counts 18 hours. Its estimate is (10 + 4) / 2, so the tank has gained 3 mg/L.
awk 'BEGIN {
  split("31 28 31 30 31 30 31 31 30 31 30 31", length_of)
  for (year = 2000; year < 2274; year++) {
    length_of[2] = year % 4 == 0 && (year % 100 != 0 || year % 400 == 0) ? 29 : 28
    for (month = 1; month <= 12; month++)
      for (day = 1; day <= length_of[month]; day++) {
        date = sprintf("%d-%02d-%02d", year, month, day)
        print date, "08:00 test NO3 10 mg/L"
        print date, "20:00 change 50% tap"
      }
  }
}' > daily

"$PROGRAM" tank daily > out
expect_equal "$(tail -n 1 out)" "NO3: average use -4.000 mg/L per day"

# 300 lines that each happen the full 1,000 times, at a minute of their own. Each day's 100
# changes come first and leave 4 mg/L, and then its 200 doses add 0.1 mg/L each.
awk 'BEGIN {
  for (line = 1; line <= 300; line++) {
    minute = line % 3 ? 540 + line : line / 3
    printf "2027-01-01 %02d:%02d every 1 day until 2029-09-26 %s\n", minute / 60, minute % 60,
      (line % 3 ? "dose 0.1 mL Nitro" : "change 50% tap")
  }
}' > routines

"$PROGRAM" tank routines > out
expect_equal "$(awk 'END { print NR }' out)" 300004
expect_equal "$(awk 'NR > 4 && !seen[$1, $3]++ { count++ } END { print count }' out)" 300000
expect_equal "$(tail -n 1 out | tr -s ' ')" "2029-09-26 13:59 299 dose 0.1 mL Nitro 24.000"

# If they're pasted twice, each of the later lines is reported once.
cat routines routines > pasted
code=0
"$PROGRAM" tank pasted > out 2> err || code=$?
expect_equal "$code" 1
expect_equal "$(cat out)" ""
expect_equal "$(grep -c '^pasted:' err)" 300
expect_equal "$(head -n 1 err)" \
  'pasted:301: fertilizer "Nitro" was already dosed at 2027-01-01 09:01, on line 1'
