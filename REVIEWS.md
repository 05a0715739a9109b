# Reviews

## 2027-01-07, after `undo` was added

**No bug was found.**

### What was tried

All of it was on the built program.

- About 13,000 generated files, with 190,000 steps of `record` or `undo`, against a separate model.
  It compared the schedule, each refusal, what `undo` prints, the comments, and the text after
  `record` and then `undo`. The files had odd spaces, commas, comments and line endings, and teams
  such as `on`, `home`, `"bye"`, `"1-0"`, `"#1 Seed"` and `東京`.
- Wrong and extreme dates and times, the longest series that's allowed, and odd command lines.
- A file that's cut off at each byte, written twice over, commented out inside itself, missing,
  piped in, reached through a link, or edited or replaced during an `undo`. Also `draw`'s output as
  input, and lost output.
- 180 runs of `record`, `undo` and `check` at once, and runs that were killed part way. No result
  was lost, and the file stayed valid. A killed run may leave a hidden file beside it.
- 131,072 teams, 1,000 rounds, and a series with 100,000 results. No command took over 1.4 s.
  `opponents` for every team wasn't run on the widest, since it would list 17 billion names.

### For the owner to decide

README.md or NOTES.md gives each of these as a rule, but each could hurt a user. The worst is first.

1. **A file that's cut off between series names the wrong champions.** Take the first 11 lines of
   examples/playoffs.txt. `record FILE Celtics Knicks` says "Celtics are the champions", though
   they've only won the East. Should a file have to mark its final?
2. **A later series' opening score passes to another team.** In the file below, change `(Knicks)` to
   `(Heat)` by hand. `check` says that the results are valid, and that Heat are the champions. Had
   the final's games been written by name, it would refuse. `undo` can't cause this.

   ```
   Semi = [Knicks, Heat] best of 1 (Knicks)
   [Semi, Celtics] best of 3 (2-0)
   ```
3. **`undo` can refuse the game that ended a series, which the ticket calls the costliest slip.**
   `undo FILE Knicks Heat` exits with 1 on the file below, and the cure is to edit the file while
   others are recording in it. The same goes if the final has results, or has moved up to a day that
   the semi may need. This is the open question in NOTES.md.

   ```
   Semi = [Knicks, Heat] best of 3 (Knicks, Knicks)
   [Semi, Celtics] best of 3 home (Knicks, 1-1-1)
   ```
4. **A comment can move to the wrong game.** `undo FILE Heat Knicks` turns `(Knicks, Heat # overtime`
   into `(Knicks # overtime`, which now reads as if game 1 went to overtime. The ticket asks that the
   comment stay. Should `undo` say that it left one?
5. **A result that begins with a seed is silently a comment.** In a list with one result on each
   line, `#8 Heat` counts for nothing, and `check` passes.
6. **Undated games take no time.** A best of 7 `on (2027-04-18, ?, ?, ?)` may lead to a final on
   2027-04-19. `schedule` lists that final, though it can't be played then.
7. **An eliminated team can seem to be an opponent.** If Heat are entered twice, once with a pasted
   zero-width space, the file is accepted. `opponents` still shows Heat after the first have lost.
8. **`record` ignores dates.** It takes a result for a game that's dated 2099, with no warning.

## 2027-01-07, a second look

**One small bug was found.** It refuses a valid file. It loses nothing, and few files would meet it.

### The bug

1. **A series whose name reads like a length is refused if it comes straight after a bye.**

   ```
   Top = [Celtics, bye]
   Best of 3 = [Knicks, Heat] best of 3
   [Top, Best of 3] best of 7
   ```

   - **The right answer:** `check` prints `The results are valid. 0 of 2 series decided. 3 of 3
     teams are still in.` By README.md and NOTES.md, a name needs quotes only if it has punctuation,
     is `bye` or looks like a score. The program gives that answer if the first two lines are
     swapped, or if the name on line 2 is quoted.
   - **What it did:** it exited with 1, and said `FILE:2:1: a bye has no games, so it takes no length
     or results`. So did `draw`, `opponents`, `schedule`, `tonight` and `record`. The bye has neither.

### What was tried

All of it was on the built program. The first review's model was about `record`, `undo` and the
schedule, so this one looked at the other answers, and at saves that go wrong.

- 5,000 generated playoffs of 2 to 32 teams, against a new model: 131,000 answers of `check`,
  `opponents`, `meet`, `schedule`, `tonight` with each option, and `record`, compared word for word.
  Each drawing was read back by following its lines. The files had lopsided brackets, byes upon
  byes, and named series in any order. The bug above was the only difference.
- 858 characters, including every control, space, dash and format character but NUL, alone and at
  the start, middle and end of a name, through `draw`, `record` and `undo`. Also each letter against
  its other case and its decomposed form. Only the Turkish `ı` didn't match, as README.md says.
- 464 runs of `record` or `undo` in which one system call was made to fail. The file always had the
  whole change or none of it, and the change was always there after exit 0 or 3. But see 9 below.
- 1,050 results recorded by seven callers at once, each by a different path or link. None was lost.
- A file's owner, group, mode and extended attributes, which are kept. Very long and non-UTF-8 file
  names, a dangling link, a limit on file size, closed or full output, and output added to the file.
- A ladder of 1,000 rounds that's deep on its bottom side, and 990 rounds on top of 1,024 teams.
  Nothing took over 0.4 s.
- Not tried: being denied access as another user, since everything ran as root.

### For the owner to decide

These follow on from the eight above, which still stand.

9. **Exit 2 can come after the change was made, so trying again makes it twice.** If the disk fails
   at the very end of a save, `record` and `undo` say only `the system reported an error`, just as
   they do when the file is unchanged. README.md says that 2 means the file couldn't be saved. Below,
   Knicks win one game and become the champions. A second `undo` likewise takes back a second game.
   `--game` guards against both. Should the message say that the file may have changed?

   ```
   $ echo '[Knicks, Heat] best of 7 (2-2)' > p.txt
   $ strace -o /dev/null -e inject=fsync:error=EIO:when=2 bracket record p.txt Knicks Heat
   bracket: "p.txt": the system reported an error
   $ bracket record p.txt Knicks Heat
   Recorded: Knicks beat Heat in game 6 (Final).
   Knicks take the series 4-2, and Heat are out.
   Knicks are the champions.
   ```
10. **One stalled save holds up everyone else's, with no time limit.** With one `record` paused for
    25 s in its save, a second waited until it ended. It printed a note about the lock, which doesn't
    say who has it. Both results were kept. Should the wait give up after a while?
