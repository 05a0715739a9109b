# Reviews

## 2027-01-07, after `undo` was added

**No bug was found.**

### What was tried

All of it was on the built program.

- About 13,000 generated files, with 190,000 steps of `record` or `undo`, against a separate model.
  It compared the schedule, each refusal, what `undo` prints, the comments, and the text after
  `record` and then `undo`. The files had odd spaces, commas, comments and line endings, and teams
  such as `on`, `home`, `"bye"`, `"1-0"`, `"#1 Seed"` and `東京`.
- Wrong and extreme dates and times, the longest series that's allowed, and odd command lines.
- A file that's cut off at each byte, written twice over, commented out inside itself, missing,
  piped in, reached through a link, or edited or replaced during an `undo`. Also `draw`'s output as
  input, and lost output.
- 180 runs of `record`, `undo` and `check` at once, and runs that were killed part way. No result
  was lost, and the file stayed valid. A killed run may leave a hidden file beside it.
- 131,072 teams, 1,000 rounds, and a series with 100,000 results. No command took over 1.4 s.
  `opponents` for every team wasn't run on the widest, since it would list 17 billion names.

### For the owner to decide

README.md or NOTES.md gives each of these as a rule, but each could hurt a user. The worst is first.

1. **A file that's cut off between series names the wrong champions.** Take the first 11 lines of
   examples/playoffs.txt. `record FILE Celtics Knicks` says "Celtics are the champions", though
   they've only won the East. Should a file have to mark its final?
2. **A later series' opening score passes to another team.** In the file below, change `(Knicks)` to
   `(Heat)` by hand. `check` says that the results are valid, and that Heat are the champions. Had
   the final's games been written by name, it would refuse. `undo` can't cause this.

   ```
   Semi = [Knicks, Heat] best of 1 (Knicks)
   [Semi, Celtics] best of 3 (2-0)
   ```
3. **`undo` can refuse the game that ended a series, which the ticket calls the costliest slip.**
   `undo FILE Knicks Heat` exits with 1 on the file below, and the cure is to edit the file while
   others are recording in it. The same goes if the final has results, or has moved up to a day that
   the semi may need. This is the open question in NOTES.md.

   ```
   Semi = [Knicks, Heat] best of 3 (Knicks, Knicks)
   [Semi, Celtics] best of 3 home (Knicks, 1-1-1)
   ```
4. **A comment can move to the wrong game.** `undo FILE Heat Knicks` turns `(Knicks, Heat # overtime`
   into `(Knicks # overtime`, which now reads as if game 1 went to overtime. The ticket asks that the
   comment stay. Should `undo` say that it left one?
5. **A result that begins with a seed is silently a comment.** In a list with one result on each
   line, `#8 Heat` counts for nothing, and `check` passes.
6. **Undated games take no time.** A best of 7 `on (2027-04-18, ?, ?, ?)` may lead to a final on
   2027-04-19. `schedule` lists that final, though it can't be played then.
7. **An eliminated team can seem to be an opponent.** If Heat are entered twice, once with a pasted
   zero-width space, the file is accepted. `opponents` still shows Heat after the first have lost.
8. **`record` ignores dates.** It takes a result for a game that's dated 2099, with no warning.
