# Notes

## Open questions about the spec

- **Which game is tonight's?** The file has no dates, so it's taken to be the next game of each
  series that has both its teams and isn't over.
- **Can a series have an even length?** It could end level, with no majority and no game left, so an
  even length is refused.
- **Is a bye an exception to the majority rule?** It's taken to be one: a bye has no games, and
  whoever has it moves on.
- **Does anyone get a second chance?** The spec's "exactly one series" rules out reseeding, losers'
  brackets and third-place games, so a file is one fixed knockout with one final.

## Rules that must always hold

1. A team advances only after winning a majority of the series' scheduled games, or by a bye.
2. No result counts after a series is decided, or before both its teams are known.
3. An eliminated team never appears as a possible opponent.
4. Two surviving teams have exactly one series in which they could meet.
5. A game is called an elimination game exactly when losing it would put a team out.
6. Recording a result adds that one result, and changes nothing else that the researchers wrote.
