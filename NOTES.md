# Notes

## Open questions about the spec

- **Which game is tonight's?** The file has no dates, so it's taken to be the next game of each
  series that has both its teams and isn't over.
- **Can a series have an even length?** It could end level, with no majority and no game left, so an
  even length is refused.
- **Is a bye an exception to the majority rule?** It's taken to be one: a bye has no games, and
  whoever has it moves on.
- **Does anyone get a second chance?** The spec's "exactly one series" rules out reseeding, losers'
  brackets and third-place games, so a file is one fixed knockout with one final.
- **Should the final have to be marked?** It's whichever series comes last. So a file that's cut off
  after its first named series is valid, and that series' winner is called the champions.
- **Should a series score name a team?** It goes by position in the pair. So a score that's written
  leader first, or one game's score, can be misread with no warning. And if an earlier round's
  winner is corrected, the new team inherits the score.
- **Should `record` require `--game`?** Without it, recording the same result twice counts as two
  games, if the series has room.
- **Should names that look alike match?** `Karşıyaka` and `KARŞIYAKA` are two names, and so are
  `Heat` with and without a pasted zero-width space. Matching the first would make `ı` and `i` one
  letter.

## Rules that must always hold

1. A team advances only after winning a majority of the series' scheduled games, or by a bye.
2. No result counts after a series is decided, or before both its teams are known.
3. An eliminated team never appears as a possible opponent.
4. Two surviving teams have exactly one series in which they could meet.
5. A game is called an elimination game exactly when losing it would put a team out.
6. Recording a result adds that one result, and changes nothing else that the researchers wrote.

## Other rules that a user would notice

- Every command refuses a file that has a mistake in it, `record` included. Mistakes in the notation
  are reported before wrong results, so the one that's shown may not be the first in the file.
- Teams and series share one set of names, and each has one place in the bracket. Accents count.
- A name can't hold a double quote or a control character. It needs quotes if it's `bye`, or looks
  like a score.
- A series can be written as `(0-0)` before its teams are known, since that's no result.
- A series with no name is called Final or Round N. Rounds are lined up from the final, and a bye
  takes up a round.
- A team can be paired directly with a later series, with no `bye` written.
- A bracket can have at most 1,000 rounds. The spec gives no limit, but a deeper one could overflow
  the stack. There's no limit on teams or games.
- The file is UTF-8. A byte-order mark and CR LF line endings are accepted and kept.
- Only LF or CR LF ends a comment. If text follows another kind of line break in one, such as a lone
  CR or a word processor's line separator, the file is refused, since that text may be a result.
- If the `)` after a series' results begins its line, `record` puts the result on a new line above
  it. Otherwise it goes right after the last result.
- `record` replaces the file. A symbolic link to it still works, but a hard link keeps the old text.
- Asking about an eliminated team isn't an error: the answer says how it went out.
- A wrong result is corrected by editing the file.
