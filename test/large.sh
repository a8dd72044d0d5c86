#!/bin/sh
# Runs a race of 200,000, several times the largest marathon, with its rows in two orders.
set -eu

groups='0-19, 20-29, 30-39, 40-49, 50-59, 60-69, 70+'
cat > rules <<END
race "Marathon" on 2027-05-16
category "Overall" for everyone places 10 clock gun
category "Women" for women age groups $groups places 5 clock chip
category "Men" for men age groups $groups places 5 clock chip
category "Finisher" for everyone places 200000 clock chip
precedence "Overall" over "Women"
precedence "Overall" over "Men"
one award among "Overall", "Women", "Men"
END

awk 'BEGIN {
  for (bib = 1; bib <= 200000; bib++) {
    gun = 7800 + (bib * 7919) % 17001
    chip = gun - bib % 601
    printf "%d,Runner %d,%s,%d-03-04,%d:%02d,%d:%02d\n", bib, bib, bib % 2 ? "F" : "M",
      1945 + bib % 67, gun / 60, gun % 60, chip / 60, chip % 60
  }
}' > rows
{ echo bib,name,gender,born,gun,chip; cat rows; } > results
{ echo bib,name,gender,born,gun,chip; sort -r -t, -k4 rows; } > shuffled

"$PROGRAM" rules results > out
"$PROGRAM" rules shuffled | cmp - out
grep -q 'passed down' out
test "$(sed -n '/^Finisher:/,$p' out | grep -c '#')" = 200000

# If the start mat fails, everyone but the winner is listed for having no chip time.
cat > rules <<END
race "Marathon" on 2027-05-16
fastest time 2:00:00
oldest age 100
category "Open" for everyone where "name" is not "Nobody" places 1 clock chip
END
{ echo bib,name,gender,born,gun,chip; echo 0,Winner,,,2:00:00,; sed 's/[^,]*$//' rows; } > results
"$PROGRAM" rules results > out
test "$(sed -n '/^No chip time/,$p' out | grep -c '#.* Open$')" = 200000
test "$(tail -n 1 out)" = '  "Nobody" in "name" (line 4)'

# A timer's file of the same runners gives the same report.
cat > rules <<END
race "Marathon" on 2027-05-16
category "Women" for women age groups $groups places 200000 clock chip
END
{ echo bib,name,gender,born,gun,chip; cat rows; } > results
"$PROGRAM" rules results > out
cat >> rules <<END
column bib is "Nr"
column name is "First", "Last"
column born is "DOB"
column chip is "Time"
no column gun
dates day first
END
awk -F '[, -]' 'BEGIN { print "Nr;Last;First;Gender;DOB;Time" }
  { printf "%s;%s;%s;%s;%d.%d.%s;%s\n", $1, $3, $2, $4, $7, $6, $5, $9 }' rows > results
"$PROGRAM" rules results | cmp - out

# So does one in which two mats read everyone, and one runner crosses 200,000 more times.
echo 'keep first finish' >> rules
echo 'slowest time 200500:00' >> rules
{
  sed 1q results
  awk 'BEGIN { for (i = 200000; i > 0; i--) printf "1;1;Runner;;;%d:00\n", 500 + i }'
  sed 1d results
  sed 1d results | sort -r
} > repeated
"$PROGRAM" rules repeated | cmp - out

# Every row is reported if a backup mat has each gender wrong, or puts a zero before each bib.
expect_rejected() {
  code=0
  "$PROGRAM" rules repeated > out 2> err || code=$?
  test "$code" = 1
  test ! -s out
  test "$(grep -c "$1" err)" = 200000
}
{ cat results; sed '1d; s/;[FM];/;X;/' results; } > repeated
expect_rejected 'disagree about the gender'
{ cat results; sed '1d; s/^/0/' results; } > repeated
expect_rejected 'is also on line'
