# Notes

## Open questions about the spec

None. The owner has settled those in REVIEWS.md.

## Rules that must always hold

1. A team advances only after winning a majority of the series' scheduled games, or by a bye.
2. No result counts after a series is decided, or before both its teams are known.
3. An eliminated team never appears as a possible opponent.
4. Two surviving teams have exactly one series in which they could meet.
5. A game is called an elimination game exactly when losing it would put a team out.
6. Recording a result adds that one result, and keeps the file valid. It changes nothing else that
   the researchers wrote, including dates, hosts and comments, and valid ones never get it refused.
7. However the playoffs go, no team has two games dated the same day.
8. The schedule has every dated game that can still be played, no other dated game, and no
   eliminated team.
9. A game is "if necessary" exactly when its series could end first.
10. No answer depends on the clock.
11. `undo` takes back one game, and keeps the file valid. It leaves every other result, date, host
    and comment as it was written.
12. After `record` and then `undo` of the same result, every command answers as it did before.
13. A refused `undo` leaves the file untouched.
14. A `record` or `undo` that exits with 1 or 2 hasn't changed the file.
15. A result written like `#8 Heat` is never silently passed over.
16. No two series on one team's way to the championship have the same title.

## Other rules that a user would notice

- Every command refuses a file that has a mistake in it, `record` and `undo` included. Mistakes in
  the notation or the titles are reported before wrong results, hosts or days, so the one that's
  shown may not be the first in the file.
- A file is one fixed knockout, with no reseeding, losers' bracket or third-place game. Its last
  series is the final, even if the file was cut off there.
- A series' length is odd. A bye has no games.
- A series score goes by position in the pair, so it passes to the new team if an earlier round's
  winner is corrected.
- Without `--game`, recording the same result twice counts as two games, if the series has room.
- Teams and series share one set of names, and each has one place in the bracket. Accents count,
  and names that only look alike, such as `Heat` with and without a zero-width space, are distinct.
- A name can't hold a double quote or a control character. It needs quotes if it's `bye`, or looks
  like a score.
- A series can be written as `(0-0)` before its teams are known, since that's no result.
- `on` and `home` begin dates and hosts only when a `(` comes next. Anywhere else they're names.
- `on ()` is allowed, and a `?` counts toward "more dates than games". A `?` takes no time.
- The date of a game that was never needed still has to follow its own series' earlier dates, and
  the series that lead to it. It just doesn't hold up a later round.
- A time has two digits for its hour, from 00:00 to 23:59. There are no time zones.
- Dates and runs aren't written in quotes. Runs, like scores, may have en dashes. Dates may not.
- A host can be named as soon as it has reached the series, even if its opponent isn't known.
- A series is under way once both its teams are known, even at 0-0. `tonight --date` can't preview
  any other, so such a series' game on that day is listed as awaiting results.
- With `--date`, `--elimination` filters only the previews. A game whose preview is filtered out
  isn't moved to `Awaiting results or dates:`.
- The champions' schedule is `No games are scheduled.`
- A series with no name is called Final or Round N. Rounds are lined up from the final, and a bye
  takes up a round. A bye has no title, even if it has a name, and a team's name isn't one either.
- A team can be paired directly with a later series, with no `bye` written.
- A bracket can have at most 1,000 rounds. The spec gives no limit, but a deeper one could overflow
  the stack. There's no limit on teams or games.
- The file is UTF-8. A byte-order mark and CR LF line endings are accepted and kept.
- Only LF or CR LF ends a comment. If text follows another kind of line break in one, such as a lone
  CR or a word processor's line separator, the file is refused, since that text may be a result.
- Among the results, `#8` is refused before a tab or a no-break space too, since those are spaces in
  a name, and before a space that ends its line. With nothing after it, it's a comment.
- If the `)` after a series' results begins its line, `record` puts the result on a new line above
  it. Otherwise it goes right after the last result.
- `undo` removes one comma with the result, if there is one: the one before it on its line, or else
  the one after it, or else the one on an earlier line. Empty parentheses stay.
- The note about a comment gives its line in the saved file. It's printed with exit 3 too, but not
  with exit 4.
- `undo` never changes an opening score, even one like `2-0` where only one team has won. Teams
  whose series stands at `0-0` haven't played each other.
- `record` and `undo` replace the file. A symbolic link to it still works, but a hard link keeps the
  old text.
- `record` and `undo` wait for another run's save, with no time limit.
- Exit 4 is for a general fault of the disk at any point in writing the new file, so the file may
  turn out to be unchanged. A full or read-only disk, or access that's denied, exits with 2.
- Asking about an eliminated team isn't an error: the answer says how it went out.
- A wrong result that `undo` can't reach is corrected by editing the file.
