#!/bin/sh
# Runs each command on a very wide bracket, and on the deepest one that's allowed.
set -eu

# 16,384 teams, in 14 rounds.
awk 'BEGIN {
  for (n = 16383; n >= 1; n--)
    if (n >= 8192) printf "S%d = [T%d, T%d] best of 7 (3-2)  # note\n", n, 2 * n, 2 * n + 1
    else printf "S%d = [S%d, S%d] best of 7\n", n, 2 * n, 2 * n + 1
}' > wide.txt
"$PROGRAM" check wide.txt | grep -q '0 of 16383 series decided'
test "$("$PROGRAM" draw wide.txt | wc -l)" -eq 32767
test "$("$PROGRAM" tonight wide.txt | grep -c Elimination)" -eq 8192
test "$("$PROGRAM" opponents wide.txt T16384 | wc -l)" -eq 15
"$PROGRAM" meet wide.txt T16384 T32767 | grep -q 'one series: S1,'
"$PROGRAM" record wide.txt T32766 T32767 | grep -q 'T32767 are out'
"$PROGRAM" undo wide.txt T32766 T32767 | grep -q 'T32767 are back in'

# The same, with a date and a host for each game. Each round has a year to itself.
awk 'BEGIN {
  for (n = 16383; n >= 1; n--) {
    year = 2040
    for (above = n; above > 1; above = int(above / 2)) year--
    side = n >= 8192 ? "T" : "S"
    printf "S%d = [%s%d, %s%d] best of 7 on (", n, side, 2 * n, side, 2 * n + 1
    for (day = 1; day <= 7; day++) printf "%d-05-%02d 19:30, ", year, day
    if (n >= 8192) printf ") home (T%d, 2-2-1-1-1) (3-2)\n", 2 * n
    else printf ")\n"
  }
}' > dated.txt
test "$("$PROGRAM" schedule dated.txt | wc -l)" -eq $((8192 * 2 + 8191 * 7))
test "$("$PROGRAM" schedule dated.txt T16384 | wc -l)" -eq $((2 + 13 * 7))
test "$("$PROGRAM" tonight dated.txt --date 2027-05-06 | grep -c 'Hosted by')" -eq 8192
"$PROGRAM" record dated.txt T32766 T32767 | grep -q 'T32767 are out'
"$PROGRAM" undo dated.txt T32766 T32767 | grep -q 'T32767 are back in'

# A ladder of 1,000 rounds, where each winner meets one new team.
awk 'BEGIN {
  for (n = 1; n <= 1000; n++) printf "["
  printf "T0"
  for (n = 1; n <= 1000; n++) printf ", T%d] best of 1\n", n
}' > deep.txt
"$PROGRAM" check deep.txt | grep -q '0 of 1000 series decided'
test "$("$PROGRAM" draw deep.txt | wc -l)" -eq 2001
test "$("$PROGRAM" tonight deep.txt | grep -c Elimination)" -eq 1
test "$("$PROGRAM" opponents deep.txt T0 | wc -l)" -eq 1001
"$PROGRAM" meet deep.txt T0 T1000 | grep -q 'one series: Final,'
"$PROGRAM" record deep.txt T1 T0 | grep -q 'T1 go on to play T2 (Round 2)'

# The same, with a date for each game.
awk '{ printf "%s on (%d-05-01)\n", $0, 2026 + NR }' deep.txt | sed 's/ (T1)//' > deep_dated.txt
test "$("$PROGRAM" schedule deep_dated.txt | wc -l)" -eq 1000
test "$("$PROGRAM" schedule deep_dated.txt T999 | wc -l)" -eq 2
test "$("$PROGRAM" tonight deep_dated.txt --date 9999-12-31 | wc -l)" -eq 1001

# The ladder's one result is as deep as a result can be.
"$PROGRAM" undo deep.txt T1 T0 | grep -q 'T0 are back in'
