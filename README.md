# bracket

This command is for broadcast researchers who keep a knockout playoff in one text file. It checks
the results, advances the winners and draws the bracket. It says who can still meet whom, who plays
when and where, and what tonight's games decide. It also records a result, or takes one back,
without touching your comments.

## Try it

Run these from the top of the project. `stet build` writes the program to `tmp/main`, and the rest
work on a copy of the example, since `record` changes its file.

```
stet build
cp examples/playoffs.txt tmp/playoffs.txt
```

```
$ tmp/main draw tmp/playoffs.txt
Celtics ────── bye ── Celtics ─ 3 ┐
                  East, best of 7 ├─ ? ─┐
Knicks ───────── 3 ┐              │     │
Round 1, best of 5 ├─ Knicks ── 1 ┘     │
Heat ─────────── 1 ┘                    │
                      Finals, best of 7 ├─ ?
Thunder ────── bye ── Thunder ────┐     │
                  West, best of 7 ├─ ? ─┘
Nuggets ──────── 2 ┐              │
Round 1, best of 5 ├─ ? ──────────┘
Trail Blazers ── 2 ┘

$ tmp/main record tmp/playoffs.txt Celtics Knicks --game 5
Recorded: Celtics beat Knicks in game 5 (East).
Celtics take the series 4-1, and Knicks are out.
Celtics go on to play Thunder, Nuggets or Trail Blazers (Finals).

$ tmp/main opponents tmp/playoffs.txt Thunder
Thunder
  West: Nuggets or Trail Blazers
  Finals: Celtics

$ tmp/main tonight tmp/playoffs.txt
Round 1, best of 5: Nuggets v Trail Blazers, game 5. The series is tied 2-2.
  Elimination game for Nuggets and Trail Blazers.
  If Nuggets win: Nuggets take the series 3-2, and Trail Blazers are out.
    Nuggets go on to play Thunder (West).
  If Trail Blazers win: Trail Blazers take the series 3-2, and Nuggets are out.
    Trail Blazers go on to play Thunder (West).
```

## Commands

| Command | What it does |
|-|-|
| `check FILE` | Checks the file, and gives the line and column of one mistake at a time. |
| `draw FILE` | Draws the bracket. |
| `opponents FILE [TEAM]` | Lists who a team, or each surviving team, could play in each series. |
| `meet FILE TEAM OTHER` | Names the one series in which two teams could meet. |
| `schedule FILE [TEAM]` | Lists the dated games that may still be played, and then each next game that has no date. With a team, it lists just the games that the team could play in. |
| `tonight FILE [--elimination] [--date YYYY-MM-DD]` | Says what the next game of each series under way decides, or just each elimination game. With `--date`, it previews only that day's, and lists the games that await results or dates. |
| `record FILE WINNER LOSER [--game N]` | Adds a result to the two teams' series, which has to be under way. |
| `undo FILE WINNER LOSER [--game N]` | Takes back the two teams' last game, which WINNER has to have won. |

A series is *under way* once both its teams are known, until one has won it. With `--game`, the game
has to have that number, so two people can't both enter the same result or both take it back.

`undo` can't take back a game that's only part of an opening score. Nor will it reopen a series if a
later one has results, names the winner as its host, or has a date that would then be too early. It
gives the line that's in the way, so that you can take those results back first, or edit it.

If the result that's added or taken back shares its line with a comment, the change is made as
usual, and a note on standard error asks you to check that the comment still fits.

## Exit codes

| Code | What happened | Did `record` or `undo` change the file? |
|-|-|-|
| 0 | The command worked. | Yes. |
| 1 | The file has a mistake, or the request was refused. | No. |
| 2 | The command line is wrong, or the file can't be read or saved. | No. |
| 3 | The output was lost. | Yes. |
| 4 | The disk failed during the save. | Perhaps, so look at it before you try again. |

## The file

This is [examples/playoffs.txt](examples/playoffs.txt):

```
# Conference playoffs. The top seeds have a bye.

East = [
  [Celtics, bye],
  [Knicks, Heat] best of 5 (Knicks, Heat, Knicks, Knicks)
] best of 7 (
  Celtics
  Knicks   # two overtimes
  Celtics
  Celtics  # from 19 points down
)

West = [
  [Thunder, bye],
  [Nuggets, Trail Blazers] best of 5 (2-2)  # the home team has won every game
] best of 7

Finals = [East, West] best of 7
```

- A series is a pair in brackets, followed by its length. Each side is a team, another series, the
  name of an earlier series, or `bye`. A pair with a bye has no length.
- `Name =` names a series. The last series in the file is the final, and all the others lead to it.
- A series with no name has the title Final or Round N. Another can't be given that name if either
  leads to the other, however many rounds apart. Series on separate branches may share a title.
- The results go in parentheses: each game's winner, in order, separated by commas or line breaks.
  They may begin with the series score so far, **in the order of the pair**. So `[A, B] best of 7
  (1-2, B)` has B leading 3-1.
- `#` starts a comment. Inside a series' results, a comment can't begin with `#`, one or more digits
  and a space, since `#8 Heat` could be a result. Quote the name, or put a space after the `#`.
  `#2OT` and `# 8 turnovers` are comments anywhere, and so is `#1 seed` outside the results.
- Case doesn't matter in a name, and nor do extra spaces around its words.
- Put a name in double quotes if it has any of `[ ] ( ) , = #`, as in `"Miami (OH)"`.

Between its length and its results, a series may have dates, hosts or both, in that order.
[examples/dated.txt](examples/dated.txt) has more of them.

```
[Celtics, Heat] best of 5
  on (2027-04-18 19:30, 2027-04-20, ?, 2027-04-25)
  home (Celtics, 2-2-1) (1-0, Heat)
```

- Dates count from game 1, even with an opening score, and may stop short. Each is YYYY-MM-DD with
  an optional 24-hour HH:MM, or `?` if it's unknown.
- Each day has to be later than its series' earlier ones, and than every game that's been played or
  is still possible in any series that leads to it. So a round can move up after a sweep.
- The named team hosts the first run of games, the other side the next, and so on. It has to have
  reached the series, and the runs have to total the length.
- Separators, comments and case work as in results. A bye has no dates or hosts.

## What's proved, and what's tested

`stet prove --thorough` runs the proofs, and `stet test --thorough --scripts` runs the tests.

**These are proved** for every bracket, in any run that doesn't crash. The proofs begin once the
file has been parsed, and end before an answer is put into words or written to disk.

- A parsed file is accepted exactly when its titles, dates, hosts and results are allowed. No result
  comes before both teams are known or after its series is decided, and each is counted once.
- A team advances only by winning a majority of a series' scheduled games, or by a bye.
- A team's possible opponents are exactly the other survivors, and two survivors have exactly one
  series in which they could meet. No two series on a team's way have the same title.
- Tonight's games are the next game of each series under way, and each winner goes on to the very
  next series. A game is an elimination game exactly when losing it would put a team out.
- The schedule has each dated game that can still be played and each of tonight's games, and no
  others, in order of day and time. It lists exactly the teams that could play in each. A game is
  "if necessary" exactly when its series could end first.
- `--date` previews exactly those of tonight's games that are on that day.
- However the playoffs go, no team has two games dated the same day. No answer depends on the clock.
- In a valid file, `record` accepts exactly the next game of a series under way, and only inserts
  text. `undo` accepts exactly the two teams' last game, if it's written as a win for WINNER and the
  rest of the file is valid without it. Any `--game` has to be that game's number.
- No other command changes a file, and a refusal saves nothing. A save that reports success exits
  with 0 or 3.

**These are checked on every run.** If a check fails, which would be a bug, the program crashes and
leaves the file as it was.

- Before `record` or `undo` saves, it parses the new text. That has to be a valid file with the same
  comments and, layout aside, differ from the old one by just that game. It's proved that
  nothing is saved without this check, but the check itself is only tested.
- No team is on both sides of a series, and no result could stand for both its teams.

**These are only tested,** by examples and on generated playoffs against a separate model:

- Parsing the file and the command line, refusing `#8 Heat`, and telling whether two spellings are
  the same name.
- The wording of every answer, the drawing, the counts that `check` prints, the titles Final and
  Round N, which side hosts each game, what a win would decide, and the note about a comment.
- The order of games at the same time, and of the previews for `--date`.
- The layout that `record` and `undo` leave, that they pass their own check, and that `undo`
  reverses `record`.
- That a save reaches the disk whole, that none is lost when several people save at once, and the
  choice between exit 2 and exit 4.

[NOTES.md](NOTES.md) has the smaller rules.
