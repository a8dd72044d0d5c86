#!/bin/sh
# Runs five checks on a race of 200,000, several times the largest marathon. Each has its own folder,
# and they all read the three files that are made first.
set -eu

groups='0-19, 20-29, 30-39, 40-49, 50-59, 60-69, 70+'
header=bib,name,gender,born,gun,chip

awk 'BEGIN {
  for (bib = 1; bib <= 200000; bib++) {
    gun = 7800 + (bib * 7919) % 17001
    chip = gun - bib % 601
    printf "%d,Runner %d,%s,%d-03-04,%d:%02d,%d:%02d\n", bib, bib, bib % 2 ? "F" : "M",
      1945 + bib % 67, gun / 60, gun % 60, chip / 60, chip % 60
  }
}' > rows
{ echo $header; cat rows; } > standard.csv
awk -F '[, -]' 'BEGIN { print "Nr;Last;First;Gender;DOB;Time" }
  { printf "%s;%s;%s;%s;%d.%d.%s;%s\n", $1, $3, $2, $4, $7, $6, $5, $9 }' rows > timer.csv

race='race "Marathon" on 2027-05-16'
women="$race
category \"Women\" for women age groups $groups places 200000 clock chip"
timer_rules="$women"'
column bib is "Nr"
column name is "First", "Last"
column born is "DOB"
column chip is "Time"
no column gun
dates day first'

# The report that a timer's file has to match.
report_on_women() {
  echo "$women" > standard.rules
  "$PROGRAM" standard.rules ../standard.csv
}

row_order_is_ignored() {
  cat > rules <<END
$race
category "Overall" for everyone places 10 clock gun
category "Women" for women age groups $groups places 5 clock chip
category "Men" for men age groups $groups places 5 clock chip
category "Finisher" for everyone places 200000 clock chip
precedence "Overall" over "Women"
precedence "Overall" over "Men"
one award among "Overall", "Women", "Men"
END
  { echo $header; sort -r -t, -k4 ../rows; } > shuffled.csv
  "$PROGRAM" rules ../standard.csv > out
  "$PROGRAM" rules shuffled.csv | cmp - out
  grep -q 'passed down' out
  test "$(sed -n '/^Finisher:/,$p' out | grep -c '#')" = 200000
}

# If the start mat fails, everyone but the winner is listed for having no chip time.
missing_chips_are_listed() {
  cat > rules <<END
$race
fastest time 2:00:00
oldest age 100
category "Open" for everyone where "name" is not "Nobody" places 1 clock chip
END
  { echo $header; echo 0,Winner,,,2:00:00,; sed 's/[^,]*$//' ../rows; } > no_chips.csv
  "$PROGRAM" rules no_chips.csv > out
  test "$(sed -n '/^No chip time/,$p' out | grep -c '#.* Open$')" = 200000
  test "$(tail -n 1 out)" = '  "Nobody" in "name" (line 4)'
}

timers_file_gives_the_same_report() {
  report_on_women > expected
  echo "$timer_rules" > rules
  "$PROGRAM" rules ../timer.csv | cmp - expected
}

# Two mats read everyone, and one runner crosses 200,000 more times, a minute apart. The last of those
# is at 200500:00, and without a slowest time, any of 24 hours or more would reject the file.
repeated_rows_give_the_same_report() {
  report_on_women > expected
  printf '%s\n' "$timer_rules" 'keep first finish' 'slowest time 200500:00' > rules
  {
    sed 1q ../timer.csv
    awk 'BEGIN { for (i = 200000; i > 0; i--) printf "1;1;Runner;;;%d:00\n", 500 + i }'
    sed 1d ../timer.csv
    sed 1d ../timer.csv | sort -r
  } > repeated.csv
  "$PROGRAM" rules repeated.csv | cmp - expected
}

# Every row is reported if a backup mat has each gender wrong, or puts a zero before each bib.
bad_repeats_are_all_reported() {
  printf '%s\n' "$timer_rules" 'keep first finish' > rules
  { cat ../timer.csv; sed '1d; s/;[FM];/;X;/' ../timer.csv; } > genders.csv
  expect_rejected genders.csv 'disagree about the gender'
  { cat ../timer.csv; sed '1d; s/^/0/' ../timer.csv; } > zeros.csv
  expect_rejected zeros.csv 'is also on line'
}

# Expects the file $1 to be rejected, with 200,000 messages that say $2.
expect_rejected() {
  code=0
  "$PROGRAM" rules "$1" > "$1.out" 2> "$1.err" || code=$?
  test "$code" = 1
  test ! -s "$1.out"
  test "$(grep -c "$2" "$1.err")" = 200000
}

for check in row_order_is_ignored missing_chips_are_listed timers_file_gives_the_same_report \
  repeated_rows_give_the_same_report bad_repeats_are_all_reported; do
  echo "checking $check"
  mkdir $check
  (cd $check; $check)
done
