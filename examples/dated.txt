# Conference playoffs
East = [
  [Celtics, bye],
  [Knicks, Heat] best of 5
    on (2027-04-18, ?, 2027-04-23, 2027-04-25 19:30, 2027-04-27)
    home (Knicks, 2-2-1) (1-1, Knicks)
] best of 3 on (2027-04-29, 2027-05-01, 2027-05-03) home (Celtics, 1-1-1)

West = [
  [Thunder, Suns] best of 3 on (
    2027-04-25 13:00  # matinee
    2027-04-27 21:00
  ) home (suns, 1-2),
  [Nuggets, Lakers] best of 3 (Lakers)
] best of 3

Finals = [East, West] best of 1 on (2027-05-09 20:00)
