// The samples and helpers that several modules' tests use.
import scan
import ./checking
import ./report { Refusal }
import ./revising { GameResult, Revision }
import ./words { Mistake }

pub const example: [u8] = embed "../examples/playoffs.txt"
pub const dated_example: [u8] = embed "../examples/dated.txt"

// Two series are under way, and only one of them is at an elimination game.
pub const midway = """
  East = [[Celtics, bye], [Knicks, Heat] best of 3 (Heat, Knicks, Knicks)] best of 5 (1-2)
  [East, [Suns, Lakers] best of 5 (Suns)] best of 7

  """

// Returns a file's first mistake as "column: message".
pub fn mistake_in(text: Str) -> Text {
  _ = checking.load(text) catch e { return "{scan.position(text, e.at).column}: {e.message}" }
  "no mistake"
}

// Returns why `revise`, which is record or undo, refuses this game.
pub fn refusal(
  revise: fn(Str, GameResult) -> Revision fails Mistake | Refusal,
  text: Str,
  winner: Str,
  loser: Str,
  number: Int? = none,
) -> Text {
  _ = revise(text, GameResult { winner, loser, number }) catch Refusal(refused) {
    return refused.message
  }

  "not refused"
}
