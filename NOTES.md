# Notes

## Rules that must always hold

1. A team advances only after winning a majority of the series' scheduled games, or by a bye.
2. No result counts after a series is decided, or before both its teams are known.
3. A result written like `#8 Heat` is never silently passed over.
4. An eliminated team never appears as a possible opponent, or in the schedule.
5. Two surviving teams have exactly one series in which they could meet.
6. No two series on one team's way to the championship have the same title.
7. A game is called an elimination game exactly when losing it would put a team out.
8. However the playoffs go, no team has two games dated the same day.
9. The schedule has every dated game that can still be played, and no other dated game.
10. A game is "if necessary" exactly when its series could end first.
11. No answer depends on the clock.
12. `record` adds one result, and `undo` takes one back. Both keep the file valid, and leave all
    else that the researchers wrote as it was, including results, dates, hosts and comments.
13. Valid dates, hosts and comments never get a `record` refused.
14. After `record` and then `undo` of the same result, every command answers as it did before.
15. A `record` or `undo` that exits with 1, as any refusal does, or with 2 hasn't changed the file.

## Other rules that a user would notice

### The bracket

- A file is one fixed knockout, with no reseeding, losers' bracket or third-place game. Its last
  series is the final, even if the file was cut off there.
- A series' length is odd.
- A team can be paired directly with a later series, with no `bye` written.
- Rounds are lined up from the final, and a bye takes up a round. A bye has no title, even if it has
  a name, and a team's name isn't a title either.
- A bracket can have at most 1,000 rounds. The spec gives no limit, but a deeper one could overflow
  the stack. There's no limit on teams or games.
- A series can be written as `(0-0)` before its teams are known, since that's no result.
- A series score passes to the new team if an earlier round's winner is corrected by hand.

### Names, comments and line endings

- Teams and series share one set of names, and each has one place in the bracket. Accents count,
  and names that only look alike, such as `Heat` with and without a zero-width space, are distinct.
- `trail   blazers` is `Trail Blazers`, but `TrailBlazers` is another name. The Turkish `ı` and `İ`
  don't match `I` and `i`.
- A name can't hold a double quote or a control character. It needs quotes if it's `bye`, or looks
  like a score.
- `on` and `home` begin dates and hosts only when a `(` comes next. Anywhere else they're names.
- Among the results, `#8` is refused before a tab or a no-break space too, since those are spaces in
  a name, and before a space that ends its line. With nothing after it, it's a comment.
- The file is UTF-8. A byte-order mark and CR LF line endings are accepted and kept.
- Only LF or CR LF ends a comment. If text follows another kind of line break in one, such as a lone
  CR or a word processor's line separator, the file is refused, since that text may be a result.

### Dates and hosts

- `on ()` is allowed, and a `?` counts toward "more dates than games".
- No time is set aside for games without a date, so allowed dates may still be too tight to play.
- The date of a game that was never needed still has to follow its own series' earlier dates, and
  the series that lead to it. It just doesn't hold up a later round.
- A time has two digits for its hour, from 00:00 to 23:59. There are no time zones.
- Dates and runs aren't written in quotes. Runs, like scores, may have en dashes. Dates may not.
- A host can be named before its opponent is known. Each run has at least one game.

### Answers

- Every command refuses a file that has a mistake in it. Mistakes in the notation are reported
  first, then those in the titles, and then wrong dates, hosts or results. So the one that's shown
  may not be the first in the file.
- Asking about an eliminated team isn't an error: the answer says how it went out.
- A team's possible opponents are listed by series, soonest first.
- The schedule goes by day and time, with untimed games last in their day. Games at the same time go
  down the bracket, and `--date` previews games in the same order.
- A team's own schedule names only that team on its side. The champions' schedule is
  `No games are scheduled.`
- With `--date`, a scheduled game is listed as awaiting if it's undated, is on an earlier day, or is
  on that day but can't be played until other results are in.
- With `--date`, `--elimination` filters only the previews. A game whose preview is filtered out
  isn't moved to `Awaiting results or dates:`.

### Recording and taking back

- A game's date doesn't matter to `record`, or to `tonight` without `--date`.
- Without `--game`, recording the same result twice counts as two games, if the series has room.
- If the `)` after a series' results begins its line, `record` puts the result on a new line above
  it. Otherwise it goes right after the last result.
- `undo` removes one comma with the result, if there is one: the one before it on its line, or else
  the one after it, or else the one on an earlier line. Empty parentheses stay.
- `undo` won't change even an opening score like `2-0`, where only one team has won. Teams whose
  series stands at `0-0` haven't played each other.
- The note about a comment gives its line in the saved file. It's printed with exit 3 too, but not
  with exit 4.
- `record` and `undo` replace the file. A symbolic link to it still works, but a hard link keeps the
  old text. They wait for another run's save, with no time limit.
- Exit 4 is for a general fault of the disk at any point in writing the new file, so the file may
  turn out to be unchanged. A full or read-only disk, or access that's denied, exits with 2.
