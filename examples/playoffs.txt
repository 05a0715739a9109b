# Conference playoffs. The top seeds have a bye.

East = [
  [Celtics, bye],
  [Knicks, Heat] best of 5 (Knicks, Heat, Knicks, Knicks)
] best of 7 (
  Celtics
  Knicks   # two overtimes
  Celtics
  Celtics  # from 19 points down
)

West = [
  [Thunder, bye],
  [Nuggets, Trail Blazers] best of 5 (2-2)  # the home team has won every game
] best of 7

Finals = [East, West] best of 7
