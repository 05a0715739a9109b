# bracket

Keeps a knockout playoff in one text file. It checks the results, advances the winners, draws the
bracket, says who can still meet whom, who plays when and where, and what tonight's games decide,
and records results or takes them back without touching your comments.

Build it with `stet build`, which writes the program to `tmp/main`. The examples call it `bracket`.

## The file

This is [examples/playoffs.txt](examples/playoffs.txt):

```
# Conference playoffs. The top seeds have a bye.

East = [
  [Celtics, bye],
  [Knicks, Heat] best of 5 (Knicks, Heat, Knicks, Knicks)
] best of 7 (
  Celtics
  Knicks   # two overtimes
  Celtics
  Celtics  # from 19 points down
)

West = [
  [Thunder, bye],
  [Nuggets, Trail Blazers] best of 5 (2-2)  # the home team has won every game
] best of 7

Finals = [East, West] best of 7
```

- A series is a pair in brackets, followed by its length. Each side is a team, another series, the
  name of an earlier series, or `bye`. A pair with a bye has no length.
- `Name =` names a series. The last series in the file is the final, and all the others lead to it.
- A series with no name has the title Final or Round N. Another can't be given that name if either
  leads to the other, however many rounds apart. Series on separate branches may share a title.
- The results go in parentheses: each game's winner, in order, separated by commas or line breaks.
  They may begin with the series score so far, **in the order of the pair**. So `[A, B] best of 7
  (1-2, B)` has B leading 3-1.
- `#` starts a comment. Inside a series' results, a comment can't begin with `#`, one or more digits
  and a space, since `#8 Heat` could be a result. Quote the name, or put a space after the `#`.
  `#2OT` and `# 8 turnovers` are comments anywhere, and so is `#1 seed` outside the results.
- Case doesn't matter in a name, and nor do extra spaces around its words. The words themselves do:
  `trail   blazers` is `Trail Blazers`, but `TrailBlazers` is another name. The Turkish `ı` and `İ`
  don't match `I` and `i`.
- Put a name in double quotes if it has any of `[ ] ( ) , = #`, as in `"Miami (OH)"`.

### Dates and hosts

Between its length and its results, a series may have dates, hosts or both, in that order:

```
[Celtics, Heat] best of 5
  on (2027-04-18 19:30, 2027-04-20, ?, 2027-04-25)
  home (Celtics, 2-2-1) (1-0, Heat)
```

- Dates count from game 1, even with an opening score, and may stop short. Each is YYYY-MM-DD with
  an optional 24-hour HH:MM, or `?` if it's unknown.
- Each day has to be later than its series' earlier ones, and than every game that's been played or
  is still possible in any series that leads to it. So a round can move up after a sweep.
- The named team hosts the first run of games, the other side the next, and so on. It has to have
  reached the series, and the runs have to total the length.
- Separators, comments and case work as in results. A bye has no dates or hosts.

## Commands

| Command | What it does |
|-|-|
| `bracket check FILE` | Checks the file, and gives the line and column of one mistake at a time |
| `bracket draw FILE` | Draws the bracket |
| `bracket opponents FILE [TEAM]` | Lists who a team, or each surviving team, could play in each series |
| `bracket meet FILE TEAM OTHER` | Names the one series in which two teams could meet |
| `bracket schedule FILE [TEAM]` | Lists the dated games that may still be played, or those that a team could play in, and then each next game that has no date |
| `bracket tonight FILE [--elimination] [--date YYYY-MM-DD]` | Says what the next game of each series decides, or just each elimination game. With `--date`, previews only that day's, and lists the games that await results or dates |
| `bracket record FILE WINNER LOSER [--game N]` | Adds a result. With `--game`, it has to be that game, so two people can't both enter it |
| `bracket undo FILE WINNER LOSER [--game N]` | Takes back the two teams' last game, which WINNER has to have won. With `--game`, it has to be that game, so two people can't both take one back |

```
$ bracket draw playoffs.txt
Celtics ────── bye ── Celtics ─ 3 ┐
                  East, best of 7 ├─ ? ─┐
Knicks ───────── 3 ┐              │     │
Round 1, best of 5 ├─ Knicks ── 1 ┘     │
Heat ─────────── 1 ┘                    │
                      Finals, best of 7 ├─ ?
Thunder ────── bye ── Thunder ────┐     │
                  West, best of 7 ├─ ? ─┘
Nuggets ──────── 2 ┐              │
Round 1, best of 5 ├─ ? ──────────┘
Trail Blazers ── 2 ┘

$ bracket opponents playoffs.txt Celtics
Celtics
  East: Knicks
  Finals: Thunder, Nuggets or Trail Blazers

$ bracket meet playoffs.txt Knicks Thunder
Knicks and Thunder could meet in one series: Finals, best of 7.

$ bracket tonight playoffs.txt
East, best of 7: Celtics v Knicks, game 5. Celtics lead 3-1.
  Elimination game for Knicks.
  If Celtics win: Celtics take the series 4-1, and Knicks are out.
    Celtics go on to play Thunder, Nuggets or Trail Blazers (Finals).
  If Knicks win: Celtics lead 3-2.

Round 1, best of 5: Nuggets v Trail Blazers, game 5. The series is tied 2-2.
  Elimination game for Nuggets and Trail Blazers.
  If Nuggets win: Nuggets take the series 3-2, and Trail Blazers are out.
    Nuggets go on to play Thunder (West).
  If Trail Blazers win: Trail Blazers take the series 3-2, and Nuggets are out.
    Trail Blazers go on to play Thunder (West).

$ bracket record playoffs.txt Celtics Knicks --game 5
Recorded: Celtics beat Knicks in game 5 (East).
Celtics take the series 4-1, and Knicks are out.
Celtics go on to play Thunder, Nuggets or Trail Blazers (Finals).

$ bracket undo playoffs.txt Celtics Knicks --game 5
Undone: Celtics beat Knicks in game 5 (East).
Celtics lead 3-1.
Knicks are back in.
```

`undo` can't take back a game that's only part of an opening score. Nor will it reopen a series if a
later one has results, names the winner as its host, or has a date that would then be too early. It
gives the line that's in the way, so that you can take those results back first, or edit it.

The program can't know what a comment is about. So if the result that's added or taken back shares
its line with one, `record` and `undo` make the change as usual, and add a note on standard error:

```
playoffs.txt:2: check that the comment on this line still fits
```

With [examples/dated.txt](examples/dated.txt):

```
$ bracket schedule dated.txt Knicks
Sun 2027-04-25 19:30, Round 1, game 4: Knicks v Heat, hosted by Heat
Tue 2027-04-27, Round 1, game 5 (if necessary): Knicks v Heat, hosted by Knicks
Thu 2027-04-29, East, game 1: Celtics v Knicks, hosted by Celtics
Sat 2027-05-01, East, game 2: Celtics v Knicks, hosted by Knicks
Mon 2027-05-03, East, game 3 (if necessary): Celtics v Knicks, hosted by Celtics
Sun 2027-05-09 20:00, Finals, game 1: Knicks v Thunder, Suns, Nuggets or Lakers

$ bracket tonight dated.txt --date 2027-04-25 --elimination
Round 1, best of 5: Knicks v Heat, game 4. Knicks lead 2-1.
  Date: Sun 2027-04-25 19:30.
  Hosted by Heat.
  Elimination game for Heat.
  If Knicks win: Knicks take the series 3-1, and Heat are out.
    Knicks go on to play Celtics (East).
  If Heat win: The series is tied 2-2.

Awaiting results or dates:
  No date, Round 1, game 2: Nuggets v Lakers
```

It exits with 1 for a mistake in the file or a request that's refused, with 2 for a wrong command
line or a file that can't be read or saved, and with 3 if its output was lost. After a 3 from
`record` or `undo`, the change has been saved, and after a 1 or a 2 it hasn't. They exit with 4 if a
fault during the save leaves that in doubt. Then look at the file before you try again.

## What's proved, and what's tested

### Proved

The proofs begin once a file has been parsed into pairs, dates, hosts and results. They end before
an answer is put into words, or a file is written to disk. They hold for every bracket, in any run
that doesn't crash. A series is *under way* once both its teams are known, until one has won it.

**Results**

- A parsed file is accepted exactly when all its titles, results, dates and hosts are allowed. No
  result comes after its series is decided or, apart from `0-0`, before both teams are known. Each
  names one of the two teams, or is an opening score that the series could reach.
- The bracket has the file's teams, byes, series names, lengths, dates and first hosts. Each side's
  wins are its part of the opening score, and the games written for its team. No result is passed
  over or counted twice.
- A series has a winner exactly when one side has won a majority of its scheduled games. A team
  advances only by such wins, or by a bye.

**Who can meet**

- A surviving team's possible opponents are all the other survivors, each listed once, and never an
  eliminated team. Its series are listed soonest first.
- Two survivors have exactly one series in which they could meet, and `meet` finds it.
- No two series on one team's way to the championship have the same title. A file is refused for its
  titles only if two would.
- When a team is out, the series that's named as the cause is one that it reached and lost.

**Tonight**

- Tonight's games are the next game of each series under way, whatever its date. Each is between the
  two teams that reached the series. No team has two, or has one after it's out.
- A series' winner goes on to the very next series, past any byes, and only the final leads nowhere.
  The teams that it could play there are all still in.
- A team is at risk exactly when losing the game would put it out. The elimination games are exactly
  those with a team at risk.

**Dates and the schedule**

- Dates are allowed exactly when there are no more of them than games, and each day is later than
  its series' earlier ones, and than every played or possible game on the way to that series. No
  time is set aside for games without a date, so allowed dates may still be too tight to play.
- A host is allowed exactly when it has reached the series. Runs of home games are allowed exactly
  when each has at least one game, and they total the series' length.
- However the playoffs go, no team has two games dated the same day.
- The schedule has each dated game that can still be played, and the next game of each series under
  way. It has each once, and no others. It's in order of day and time, with untimed games last in
  their day, and undated ones at the end.
- A scheduled game lists exactly the teams that could still play in it, and never one that's out. A
  team's own schedule has the games that it could play in, and names only that team on its side.
- A game is "if necessary" exactly when its series could end first.
- `--date` previews exactly those of tonight's games that are on that day. It lists a scheduled game
  as awaiting exactly when the game is undated, is on an earlier day, or is on that day but can't be
  played until other results are in.
- No answer depends on the clock, which is only used to lock and save a file.

**Recording**

- In a valid file, a result is accepted exactly when its two teams' series is under way, and any
  `--game` is the number of its next game. That game's date doesn't matter.
- What's saved is the file's own text with something inserted in one place. What that is, and where
  it goes, is checked on every run, and not proved.

**Taking back**

- In a valid file, `undo` is accepted exactly when the two teams' last result is written as a win
  for WINNER, any `--game` is that game's number, and the rest of the file is valid without it. The
  rest always is, unless that game ended the series.
- Nothing is saved if `undo` refuses. That it takes back just the one game is checked on every run,
  and not proved.
- No command but `record` and `undo` changes a file. Once their save has reported success, they can
  only exit with 0 or 3.

### Checked on every run

If one of these fails, which would be a bug, the program crashes and leaves the file as it was.

- Before `record` saves, it parses the new text. That has to be a valid file with the same teams,
  series, dates, hosts, results and comments, and one more result: a win for the winner, at the end
  of its series with the loser.
- Before `undo` saves, it makes the same check, but for one result fewer.
- No team is on both sides of a series, and no result could stand for both its teams.

It's proved that nothing is saved without the first two checks, but they themselves are only tested.
They ignore layout, such as spacing and which line a comment is on.

### Only tested

- Parsing the notation, which the proofs above take as given. That includes where a comment ends,
  refusing one that reads like `#8 Heat`, which series a name stands for, telling a score from a
  name, whether a date or a time is real, and whether two spellings are the same name.
- Which side hosts a given game, the weekdays, that games at the same time go down the bracket, and
  the order of the previews for `--date`.
- What a win would decide: the "If … win" lines of `tonight`, and what `record` and `undo`
  announce.
- The layout of what `record` inserts, and that it passes its own check, whatever the dates and
  hosts.
- The commas, spaces and lines that `undo` removes, and that it passes its own check.
- When they give the note about a comment, and its line number.
- That `record` and then `undo` gives back the same bracket, and the same text but for any empty
  parentheses.
- Saving: that an accepted change reaches the disk whole, and that none is lost when several people
  record or take back results at once.
- That a save which fails with exit 2, and not 4, hasn't changed the file.
- The titles Final and Round N, the counts that `check` prints, and the drawing.
- Passing the command line to the proved functions, and putting their answers into words.

The tests play generated playoffs of one to eight teams, with byes, unnamed series, dates, hosts and
results already in the file, against a model that tries every possible future. After each game they
compare the whole file and every answer but `--date`'s, and read the drawing back by following its
lines. Other runs ask about every day with `--date`, move one game to another day, or try `undo` on
every two teams between games. They also cover odd spacing, every kind of line ending, damaged
files, several people recording and taking back at once, a crash or a disk fault during a save, and
very wide and very deep brackets.
