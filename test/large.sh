#!/bin/sh
# Runs each command on a very wide bracket, and on the deepest one that's allowed.
set -eu

# 16,384 teams, in 14 rounds.
awk 'BEGIN {
  for (n = 16383; n >= 1; n--)
    if (n >= 8192) printf "S%d = [T%d, T%d] best of 7 (3-2)  # note\n", n, 2 * n, 2 * n + 1
    else printf "S%d = [S%d, S%d] best of 7\n", n, 2 * n, 2 * n + 1
}' > wide.txt
"$PROGRAM" check wide.txt | grep -q '0 of 16383 series decided'
test "$("$PROGRAM" draw wide.txt | wc -l)" -eq 32767
test "$("$PROGRAM" tonight wide.txt | grep -c Elimination)" -eq 8192
test "$("$PROGRAM" opponents wide.txt T16384 | wc -l)" -eq 15
"$PROGRAM" meet wide.txt T16384 T32767 | grep -q 'one series: S1,'
"$PROGRAM" record wide.txt T32766 T32767 | grep -q 'T32767 are out'

# A ladder of 1,000 rounds, where each winner meets one new team.
awk 'BEGIN {
  for (n = 1; n <= 1000; n++) printf "["
  printf "T0"
  for (n = 1; n <= 1000; n++) printf ", T%d] best of 1\n", n
}' > deep.txt
"$PROGRAM" check deep.txt | grep -q '0 of 1000 series decided'
test "$("$PROGRAM" draw deep.txt | wc -l)" -eq 2001
test "$("$PROGRAM" tonight deep.txt | grep -c Elimination)" -eq 1
test "$("$PROGRAM" opponents deep.txt T0 | wc -l)" -eq 1001
"$PROGRAM" meet deep.txt T0 T1000 | grep -q 'one series: Final,'
"$PROGRAM" record deep.txt T1 T0 | grep -q 'T1 go on to play T2 (Round 2)'
