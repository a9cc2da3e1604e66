#!/bin/sh
# Times the built program on a year at a large complex, and on the shapes that could make it slow.
set -eu

# Runs the program on the two files, and checks the report's first line.
expect_summary() {
  start=$(date +%s)
  code=0
  "$PROGRAM" deposits.csv emptyings.csv > report || code=$?
  echo "$1 took $(( $(date +%s) - start )) s"
  [ "$code" = 1 ]
  head -n 1 report > summary
  echo "$2" | diff - summary
}

# Bills the two files with the options after the first two arguments, and checks the last line.
expect_total() {
  name=$1
  expected=$2
  shift 2
  start=$(date +%s)
  code=0
  "$PROGRAM" deposits.csv emptyings.csv "$@" > report || code=$?
  echo "$name took $(( $(date +%s) - start )) s"
  [ "$code" = 1 ]
  tail -n 1 report | grep -F "$expected"
}

with_commas() { sed -e :a -e 's/\(.*[0-9]\)\([0-9]\{3\}\)/\1,\2/;ta'; }

# 60 bins, 336 days and 50 deposits a day. The first bin reads 10% high.
awk 'BEGIN {
  print "bin,time,card,before_g,after_g" > "deposits.csv"
  print "bin,time,hauler_g" > "emptyings.csv"
  for (day = 0; day < 336; day++) for (bin = 0; bin < 60; bin++) {
    date = sprintf("2026-%02d-%02d", int(day / 28) + 1, day % 28 + 1)
    reading = 0
    for (turn = 0; turn < 50; turn++) {
      grams = 200 + (day * 131 + bin * 17 + turn * 733) % 1800
      printf "B%d,%s %02d:%02d,%d-%d,%d,%d\n", bin, date, 7 + int(turn / 4), turn % 4 * 15,
        bin, (day + turn) % 90, reading, reading + grams > "deposits.csv"
      reading += grams
    }
    printf "B%d,%s 23:00,%d\n", bin, date, (bin == 0 ? reading / 1.1 : reading) > "emptyings.csv"
  }
}'
expect_summary "A year" \
  "Checked 1,008,000 deposits in 60 bins: 1 suspect bin, 16,800 charges to review."

# A sound scale's loads weigh what the hauler says, and the first bin's are billed that weight.
hauled=$(awk -F, 'NR > 1 { sum += $3 } END { printf "%.0f", sum }' emptyings.csv | with_commas)
expect_total "Billing a year" "Total: $hauled g billed of " --bill 130

# Waiving all 16,800 of the first bin's charges leaves just the other bins' loads to bill.
waivers=$(awk -F, '$1 == "B0" { print "--waive", NR }' deposits.csv)
hauled=$(awk -F, 'NR > 1 && $1 != "B0" { sum += $3 } END { printf "%.0f", sum }' emptyings.csv |
  with_commas)
expect_total "Waiving a bin's year" "Total: $hauled g billed of " --bill 130 $waivers

echo "bin,time,hauler_g" > emptyings.csv
awk 'BEGIN {
  print "bin,time,card,before_g,after_g"
  for (n = 0; n < 200000; n++) print "A,2026-01-01 07:00,1,-1000000000,1000000000"
}' > deposits.csv
expect_summary "One record, over and over," \
  "Checked 200,000 deposits in 1 bin: 1 suspect bin, 200,000 charges to review."

# 100,000 loads of one deposit each, which all read high and all creep.
awk 'BEGIN {
  print "bin,time,card,before_g,after_g" > "deposits.csv"
  print "bin,time,hauler_g" > "emptyings.csv"
  for (n = 0; n < 100000; n++) {
    hour = sprintf("%d-01-01 %02d", 2000 + int(n / 20), n % 20)
    printf "A,%s:00,1,%d,%d\n", hour, n * 200, n * 200 + 3000 > "deposits.csv"
    printf "A,%s:30,2000\n", hour > "emptyings.csv"
  }
}'
expect_summary "One long bias" \
  "Checked 100,000 deposits in 1 bin: 1 suspect bin, 100,000 charges to review."
expect_total "Its statement" "200,000,000 g billed of 300,000,000 g recorded, 26,000,000 won" \
  --bill 130 --card 1

# 100,000 loads of one heavy deposit each, which all read low. The empty weight rises three times
# and drops back, over and over, so every rise has to be set against the heavy deposits around it.
awk 'BEGIN {
  print "bin,time,card,before_g,after_g" > "deposits.csv"
  print "bin,time,hauler_g" > "emptyings.csv"
  for (n = 0; n < 100000; n++) {
    hour = sprintf("%d-01-01 %02d", 2000 + int(n / 20), n % 20)
    printf "A,%s:00,1,%d,%d\n", hour, n % 4 * 200, n % 4 * 200 + 12000 > "deposits.csv"
    printf "A,%s:30,15000\n", hour > "emptyings.csv"
  }
}'
expect_summary "Nothing but heavy deposits" \
  "Checked 100,000 deposits in 1 bin: 1 suspect bin, 100,000 charges to review."

# 100,000 loads, in which 4,500 g of every tenth one's heavy deposit sticks, and goes over six more.
awk 'BEGIN {
  print "bin,time,card,before_g,after_g" > "deposits.csv"
  print "bin,time,hauler_g" > "emptyings.csv"
  for (n = 0; n < 100000; n++) {
    hour = sprintf("%d-01-01 %02d", 2000 + int(n / 20), n % 20)
    day = n % 10
    start = (day >= 2 && day <= 7) ? (8 - day) * 750 : 0
    printf "A,%s:00,1,%d,%d\n", hour, start, start + 2000 > "deposits.csv"
    if (day == 1) printf "A,%s:10,2,2000,14000\n", hour > "deposits.csv"
    printf "A,%s:30,%d\n", hour, (day == 1 ? 9500 : start > 0 ? 2750 : 2000) > "emptyings.csv"
  }
}'
expect_summary "Remains, over and over," \
  "Checked 110,000 deposits in 1 bin: 0 suspect bins, 10,000 charges to review."

# One load of 200,000 deposits, in which the scale sticks for three visits and comes free at the next.
echo "bin,time,hauler_g" > emptyings.csv
awk 'BEGIN {
  print "bin,time,card,before_g,after_g"
  for (n = 0; n < 200000; n++) {
    time = sprintf("%d-01-01 %02d:%d0", 2000 + int(n / 100), int(n % 100 / 5), n % 5)
    printf "A,%s,1,%d,%d\n", time, int(n / 4) * 4000, int((n + 1) / 4) * 4000
  }
}' > deposits.csv
expect_total "Sticking and coming free" "Total: 0 g billed of 200,000,000 g recorded" --bill 130

# One load of 200,000 deposits, each of which is 100 g of scraps and a lean of 9 kg.
echo "bin,time,hauler_g" > emptyings.csv
awk 'BEGIN {
  print "bin,time,card,before_g,after_g"
  for (n = 0; n < 200000; n++) {
    time = sprintf("%d-01-01 %02d:%d0", 2000 + int(n / 100), int(n % 100 / 5), n % 5)
    printf "A,%s,1,%d,%d\n", time, n * 100, n * 100 + 9100
  }
}' > deposits.csv
expect_summary "Nothing but leans" \
  "Checked 200,000 deposits in 1 bin: 0 suspect bins, 199,999 charges to review."
expect_total "Billing them" "20,009,000 g billed of 1,820,000,000 g recorded, 2,601,170 won" \
  --bill 130

# Three loads of 100,000 deposits, each by a card of its own. All read high, and all remainders tie.
awk 'BEGIN {
  print "bin,time,card,before_g,after_g" > "deposits.csv"
  print "bin,time,hauler_g" > "emptyings.csv"
  for (day = 1; day <= 3; day++) {
    for (n = 0; n < 100000; n++) {
      printf "A,2026-01-0%d 07:00,%d-%d,%d,%d\n", day, day, n, n * 9000, (n + 1) * 9000 > "deposits.csv"
    }
    printf "A,2026-01-0%d 20:00,800050000\n", day > "emptyings.csv"
  }
}'
expect_total "Sharing huge loads" \
  "2,400,150,000 g billed of 2,700,000,000 g recorded, 24,001,500,000 won" --bill 10000 --month 2026-01

# With a tenth of each load waived, the rest still read high, and share the same weight.
waivers=$(awk 'NR > 1 && NR % 10 == 0 { print "--waive", NR }' deposits.csv)
expect_total "Sharing them with 30,000 waivers" \
  "2,400,150,000 g billed of 2,700,000,000 g recorded, 24,001,500,000 won" --bill 10000 $waivers
