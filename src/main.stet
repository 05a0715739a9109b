// The command line. Only this module reads or writes anything.
import cli
import io
import system
import time { Date }
import ./bracket { Bracket }
import ./checking
import ./drawing
import ./notation
import ./recording
import ./report { Refusal }
import ./revising { GameResult, Revision }
import ./undoing
import ./words { Mistake }

// Checks, draws and updates a playoff bracket that's kept in a text file.
data Options { command: Command }

type Command =
  | check(file: cli.File)  // check the notation and the results
  | draw(file: cli.File)  // draw the bracket
  | opponents(file: cli.File, team: Text?)  // list who a team, or each team, could still play
  | meet(file: cli.File, team: Text, other: Text)  // name the series where two teams could meet
  | schedule(file: cli.File, team: Text?)  // list the games to come, or those a team could play in
  | tonight(file: cli.File, Tonight)  // say what the next game of each series decides
  | record(file: cli.File, winner: Text, loser: Text, Record)  // add a game's result to the file
  | undo(file: cli.File, winner: Text, loser: Text, Undo)  // take back two teams' last game

data Tonight {
  elimination: Bool,  // list only the elimination games
  date: Date?,        // preview only this day's games, and list those awaiting results or dates
}

data Record {
  game: Int?,  // record it only if this is the number of the series' next game
}

data Undo {
  game: Int?,  // take it back only if this is the number of their last game
}

Options is cli.Cli { command as "COMMAND" }
Tonight is cli.Cli { date as "--date YYYY-MM-DD" }

// The day is whichever one the researcher gives. Only the wait for another run's save is timed.
claim never uses Clock except [io.update]

// There's one way to change a file, and only `run` leads to it.
claim never uses files except [io.read_text, io.update]
claim never uses io.update except [revise]
claim never uses revise except [run]

// The message for a mistake in the file, which begins with the file's name, line and column.
data InvalidFile { message: Text }

fn locate(mistake: Mistake, file: cli.File, text: Str) -> InvalidFile {
  place = notation.position(text, mistake.at)
  InvalidFile { message: "{file.text()}:{place.line}:{place.column}: {mistake.message}" }
}

fn load(file: cli.File) -> Bracket {
  text = io.read_text(file.path())
  checking.load(text) catch mistake { fail locate(mistake, file, text) }
}

// What a command prints when it succeeds. The note goes to standard error.
data Answer { output: Text, note: Text? = none }

type Change = add | take_back

// How far a change to the file has got. A failure can only leave the file in doubt once the writing
// has begun, so this decides between exit 2 and exit 4. The answer waits here for the save to end.
type Progress = reading | writing(Answer)

// A save that failed, perhaps after the new file had taken the old one's place.
data MaybeSaved { cause: io.Error }

// Runs that change the same file take turns, and the file is replaced whole or not at all.
fn revise(file: cli.File, change: Change, played: GameResult) -> Answer {
  var progress = Progress.reading
  io.update(file.path(), contents => {
    // What's saved is what recording.record made of the file's own text, for this result.
    claim if succeeds and change is :add {
      any recording.record(was, game) returned made {
        contents == was.bytes and game == played and result == made.text.bytes
      }
    }

    // The same goes for undoing.undo, so nothing is saved if it refuses.
    claim if succeeds and change is :take_back {
      any undoing.undo(was, game) returned made {
        contents == was.bytes and game == played and result == made.text.bytes
      }
    }

    saved = contents else fail io.error(file.path(), :missing)
    text = saved.utf8() else fail io.error(file.path(), :not_utf8)
    revision = match change {
      :add => recording.record(text, played)
      :take_back => undoing.undo(text, played)
    } catch Mistake(mistake) {
      fail locate(mistake, file, text)
    }

    progress = :writing(answer_to(revision, file))
    revision.text.into_bytes()
  }) catch io.Error(cause) {
    // A save that fails has done nothing, unless its reason is `other` (see
    // io.Error.no_effect_error). Reading the file again wouldn't settle it, since another run may
    // have changed it by then.
    if progress is :writing(_) and cause.reason is :other { fail MaybeSaved { cause } }
    fail cause
  }

  :writing(answer) = progress else panic("an update that succeeds has revised the text")
  answer
}

fn answer_to(revision: Revision, file: cli.File) -> Answer {
  note = revision.comment_line.map(
    line => "{file.text()}:{line}: check that the comment on this line still fits"
  )

  Answer { output: revision.announcement, note }
}

fn run(command: Command) -> Answer {
  // Only `record` and `undo` change a file, and they do that once.
  claim io.update.calls.size <= 1
  claim if command is not (:record(_, _, _, _) | :undo(_, _, _, _)) { io.update never called }

  // `record` can only add a result, and `undo` can only take one back.
  claim before revise(_, change, _) { (change is :add) == (command is :record(_, _, _, _)) }

  output = match command {
    :check(file) => report.summary(load(file))
    :draw(file) => drawing.draw(load(file))
    :opponents(file, team) => report.opponents(load(file), team)
    :meet(file, team, other) => report.meeting(load(file), team, other)
    :schedule(file, team) => report.scheduled_games(load(file), team)
    :tonight(file, options) => report.tonights_games(load(file), options.elimination, options.date)
    :record(file, winner, loser, options) =>
      return revise(file, :add, GameResult { winner, loser, number: options.game })
    :undo(file, winner, loser, options) =>
      return revise(file, :take_back, GameResult { winner, loser, number: options.game })
  }

  Answer { output }
}

fn main() -> u8 {
  // Once a save has succeeded, the exit code says so.
  claim if io.update returned _ { result is 0 | 3 }

  options = cli.read<Options>("bracket") catch e { return cli.report(e) }
  answer = run(options.command) catch e {
    return match e {
      InvalidFile(invalid) => io.report(1, "{system.unquoted_line(invalid.message)}")
      Refusal(refusal) => io.report(1, "bracket: {system.unquoted_line(refusal.message)}")
      io.Error(reason) => io.report(2, "bracket: {reason}")
      MaybeSaved(save) => io.report(
        4,
        "bracket: {save.cause}; the change may have been saved, so look at the file before trying again",
      )
    }
  }

  // The note goes first, since it's still needed if the output is lost.
  if answer.note is some(note) { Log.line("{system.unquoted_line(note)}") }
  io.with_stdout(add => add(answer.output)) catch e {
    return io.report(3, "bracket: output was lost: {e}")
  }

  0
}
