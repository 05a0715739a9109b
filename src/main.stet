// The command line. Only this module reads or writes anything.
import cli
import io
import scan
import system
import ./bracket { Bracket }
import ./drawing
import ./report { Refusal }
import ./results
import ./words { Mistake }

// Checks, draws and updates a playoff bracket that's kept in a text file.
data Options { command: Command }

type Command =
  | check(file: cli.File)  // check the notation and the results
  | draw(file: cli.File)  // draw the bracket
  | opponents(file: cli.File, team: Text?)  // list who a team, or each team, could still play
  | meet(file: cli.File, team: Text, other: Text)  // name the series where two teams could meet
  | tonight(file: cli.File, Tonight)  // say what the next game of each series decides

data Tonight {
  elimination: Bool,  // list only the elimination games
}

Options is cli.Cli { command as "COMMAND" }

// The message for a mistake in the file, which begins with the file's name, line and column.
data InvalidFile { message: Text }

fn locate(mistake: Mistake, file: cli.File, text: Str) -> InvalidFile {
  place = scan.position(text, mistake.at)
  InvalidFile { message: "{file.text()}:{place.line}:{place.column}: {mistake.message}" }
}

fn load(file: cli.File) -> Bracket {
  text = io.read_text(file.path())
  results.load(text) catch mistake { fail locate(mistake, file, text) }
}

fn run(command: Command) -> Text {
  match command {
    :check(file) => report.summary(load(file))
    :draw(file) => drawing.draw(load(file))
    :opponents(file, team) => report.opponents(load(file), team)
    :meet(file, team, other) => report.meeting(load(file), team, other)
    :tonight(file, options) => report.tonights_games(load(file), options.elimination)
  }
}

fn main() -> u8 {
  options = cli.read<Options>("bracket") catch e { return cli.report(e) }
  output = run(options.command) catch e {
    return match e {
      InvalidFile(invalid) => io.report(1, "{system.unquoted_line(invalid.message)}")
      Refusal(refusal) => io.report(1, "bracket: {system.unquoted_line(refusal.message)}")
      io.Error(reason) => io.report(2, "bracket: {reason}")
    }
  }

  io.with_stdout(add => add(output)) catch e {
    return io.report(3, "bracket: output was lost: {e}")
  }

  0
}
