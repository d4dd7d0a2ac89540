#!/bin/sh
# Runs the built program, $PROGRAM, on a very large pressing. It starts in an empty folder.
set -e

# 200,000 deliveries from 50,021 growers, with nearly the most fruit that's allowed.
awk 'BEGIN {
  print "tank, 1600000000007 g"
  for (i = 1; i <= 200000; i++) {
    printf "Grower%d, %d g, %d.%04d%%\n", i % 50021, 44000000 + i * 7919 % 999983, 10 + i % 17, i % 9973
  }
}' > pressing.txt
"$PROGRAM" pressing.txt > statement.txt

# Add up the printed shares, without trusting the statement's own total.
found=$(awk '
  /Share \(g\)/ { in_shares = 1; next }
  in_shares && /^Grower/ { growers++; grams += $2 }
  END { printf "%d growers, %.0f g", growers, grams }
' statement.txt)
[ "$found" = "50021 growers, 1600000000007 g" ] || { echo "the shares are wrong: $found"; exit 1; }

# The same lines in another order, through a pipe.
sort pressing.txt | "$PROGRAM" - | cmp - statement.txt

# The same lines, each with a struck-out copy in a spreadsheet's row, and so 200,000 warnings.
awk '{ print; printf "\"# %s\",,\n", $0 }' pressing.txt | "$PROGRAM" - > out 2> err
cmp out statement.txt
awk '
  index($0, "warning: line " (2 * NR + 2) ": this comment") == 0 { is_wrong = 1 }
  END { exit is_wrong || NR != 200000 }
' err || { echo "the warnings are wrong"; exit 1; }

# The same pressing with 125,012 tolls and takings. A tenth of the growers took far too much, so
# what's left has to be divided.
awk '{ print } END {
  print "mill toll, 1.2345%"
  for (i = 0; i < 50021; i += 2) printf "GROWER%d, toll, 0.%04d%%\n", i, i % 9973
  for (i = 1; i <= 100000; i++) printf "Grower%d, took, 4000001 g\n", i % 5000
}' pressing.txt > settled.txt
"$PROGRAM" settled.txt > settlement.txt

# Add up part 7 as well. The takings come to 400000100000 g.
found=$(awk '
  /Owes back \(g\)/ { in_payouts = 1; next }
  in_payouts && /^(Grower|The mill)/ { rows++; poured += $(NF - 2); owed += $(NF - 1); back += $NF }
  END { printf "%d rows, %.0f g, %s", rows, poured, (owed > 0 && owed == back) ? "even" : "uneven" }
' settlement.txt)
[ "$found" = "50022 rows, 1199999900007 g, even" ] || { echo "part 7 is wrong: $found"; exit 1; }
grep -qF "doesn't cover" settlement.txt
sort settled.txt | "$PROGRAM" - | cmp - settlement.txt

# The same with each taking in litres. A grower's twenty come to 87340020 ml, or 80003458.32 g, and
# 5,000 growers took that much. Rounding each line would make it 80003460 g.
sed 's/took, 4000001 g/took, 4367.001 L/' settled.txt | "$PROGRAM" - > litres.txt
sed 's/4000001 g$/0 g/' settled.txt > weighed.txt
awk 'BEGIN { for (i = 0; i < 5000; i++) printf "Grower%d, took, 80003458 g\n", i }' >> weighed.txt
"$PROGRAM" weighed.txt > out
grep -qxF "   A litre of oil counts as 916 g." litres.txt
grep -vF "A litre of oil" litres.txt | cmp - out

# The same settlement with an accented Arabic letter in every name. It's as wide as the letter that
# it replaces, so only the marks are new.
alef=$(printf '\330\242') mark=$(printf '\342\200\216')
sed "s/^G/$alef/" settled.txt | "$PROGRAM" - > out
sed "s/^G\(rower[0-9][0-9]*\)/$mark$alef\1$mark/" settlement.txt | cmp - out

# 200,000 rows of totals, and a tank that has lost a digit.
sed 's/^Grower[0-9]*/Subtotal/; 1s/7 g/ g/' pressing.txt | "$PROGRAM" - > out 2> err
[ "$(grep -cF "reads like a row of totals" err)" = 200000 ]
tail -n 1 err | grep -qF "warning: the tank is far"

# Warnings that can't be written change neither the statement nor the exit code.
printf 'tank, 9 g\nAna, 5 kg, 81%%\n' > unlikely.txt
"$PROGRAM" unlikely.txt > out 2>&-

# The warnings come after the statement when both go to one place.
"$PROGRAM" unlikely.txt > both 2>&1
sed '$d' both | sed '$d' | cmp - out
tail -n 2 both | head -n 1 | grep -qF "warning: line 2"
tail -n 1 both | grep -qF "warning: the tank is far"

# One missing test among all those lines stops the division.
echo "Latecomer, 5 kg" >> pressing.txt
code=0
"$PROGRAM" pressing.txt > out 2> err || code=$?
[ "$code" = 1 ] || { echo "expected exit code 1, but got $code"; exit 1; }
[ ! -s out ] || { echo "a refused file still got a statement"; exit 1; }
grep -qF "line 200002: the test result is missing" err
