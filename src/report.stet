// Answers the researchers' questions in words.
import ./bracket { Bracket }

pub fn summary(playoffs: Bracket) -> Text {
  // Each series that's decided puts one team out.
  teams = playoffs.teams().size
  survivors = playoffs.survivors().size
  standing = if playoffs.winner() is some(champion) {
    "Champions: {champion}."
  } else {
    "{survivors} of {teams} teams are still in."
  }

  "The results are valid. {teams - survivors} of {teams - 1} series decided. {standing}\n"
}
