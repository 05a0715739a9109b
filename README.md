# bracket

Keeps a knockout playoff in one text file. It checks the results, advances the winners, draws the
bracket, says who can still meet whom and what tonight's games decide, and records new results
without touching your comments.

Build it with `stet build`, which writes the program to `tmp/main`. The examples call it `bracket`.

## The file

This is [examples/playoffs.txt](examples/playoffs.txt):

```
# Conference playoffs. The top seeds have a bye.

East = [
  [Celtics, bye],
  [Knicks, Heat] best of 5 (Knicks, Heat, Knicks, Knicks)
] best of 7 (
  Celtics
  Knicks   # two overtimes
  Celtics
  Celtics  # from 19 points down
)

West = [
  [Thunder, bye],
  [Nuggets, Trail Blazers] best of 5 (2-2)  # the home team has won every game
] best of 7

Finals = [East, West] best of 7
```

- A series is a pair in brackets, followed by its length. Each side is a team, another series, the
  name of an earlier series, or `bye`. A pair with a bye has no length.
- `Name =` names a series. The last series in the file is the final, and all the others lead to it.
- The results go in parentheses: each game's winner, in order, separated by commas or line breaks.
  They may begin with the series score so far, **in the order of the pair**. So `[A, B] best of 7
  (1-2, B)` has B leading 3-1.
- `#` starts a comment.
- Case doesn't matter in a name, and nor do extra spaces around its words. The words themselves do:
  `trail   blazers` is `Trail Blazers`, but `TrailBlazers` is another name.
- Put a name in double quotes if it has any of `[ ] ( ) , = #`, as in `"Miami (OH)"`.

## Commands

| Command | What it does |
|-|-|
| `bracket check FILE` | Checks the file, and gives the line and column of its first mistake |
| `bracket draw FILE` | Draws the bracket |
| `bracket opponents FILE [TEAM]` | Lists who a team, or each surviving team, could play in each series |
| `bracket meet FILE TEAM OTHER` | Names the one series in which two teams could meet |
| `bracket tonight FILE [--elimination]` | Says what the next game of each series decides, or just each elimination game |
| `bracket record FILE WINNER LOSER [--game N]` | Adds a result. With `--game`, it has to be that game, so two people can't both enter it |

```
$ bracket draw playoffs.txt
Celtics ────── bye ── Celtics ─ 3 ┐
                  East, best of 7 ├─ ? ─┐
Knicks ───────── 3 ┐              │     │
Round 1, best of 5 ├─ Knicks ── 1 ┘     │
Heat ─────────── 1 ┘                    │
                      Finals, best of 7 ├─ ?
Thunder ────── bye ── Thunder ────┐     │
                  West, best of 7 ├─ ? ─┘
Nuggets ──────── 2 ┐              │
Round 1, best of 5 ├─ ? ──────────┘
Trail Blazers ── 2 ┘

$ bracket opponents playoffs.txt Celtics
Celtics
  East: Knicks
  Finals: Thunder, Nuggets or Trail Blazers

$ bracket meet playoffs.txt Knicks Thunder
Knicks and Thunder could meet in one series: Finals, best of 7.

$ bracket tonight playoffs.txt
East, best of 7: Celtics v Knicks, game 5. Celtics lead 3-1.
  Elimination game for Knicks.
  If Celtics win: Celtics take the series 4-1, and Knicks are out.
    Celtics go on to play Thunder, Nuggets or Trail Blazers (Finals).
  If Knicks win: Celtics lead 3-2.

Round 1, best of 5: Nuggets v Trail Blazers, game 5. The series is tied 2-2.
  Elimination game for Nuggets and Trail Blazers.
  If Nuggets win: Nuggets take the series 3-2, and Trail Blazers are out.
    Nuggets go on to play Thunder (West).
  If Trail Blazers win: Trail Blazers take the series 3-2, and Nuggets are out.
    Trail Blazers go on to play Thunder (West).

$ bracket record playoffs.txt Celtics Knicks --game 5
Recorded: Celtics beat Knicks in game 5 (East).
Celtics take the series 4-1, and Knicks are out.
Celtics go on to play Thunder, Nuggets or Trail Blazers (Finals).
```

It exits with 1 for a mistake in the file or a request that's refused, with 2 for a wrong command
line or a file that can't be read or saved, and with 3 if its output was lost.

## What's proved, and what's tested

These are proved for every bracket, once it has been read:

- A series has a winner exactly when one side has won a majority of its scheduled games, and its
  score takes no result after that. A team advances only by such wins, or by a bye.
- A series has no results until both its teams are known.
- A surviving team's possible opponents are all the other survivors, each in exactly one series, and
  never an eliminated team. Two survivors have exactly one series in which they could meet.
- A side faces elimination exactly when one more loss would give the other side a majority.
- There are as many games tonight as there are series under way, and each is between the two teams
  that have reached an undecided series.
- The text that `record` makes is the old text with something inserted in one place. No other
  command changes a file.

These are checked on every run: no team is on both sides of a series, and the text that `record` is
about to save is a valid file.

The rest is only tested: reading the notation and crediting each result to the right team, what
`record` inserts and where, which series a winner goes on to, the drawing, and the wording of every
answer. The tests compare generated playoffs with a model that tries every possible future, and
cover damaged files, several people recording at once, and a crash or a disk fault during a save.
