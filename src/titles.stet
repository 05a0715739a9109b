// What each series is called. A team's series have to be told apart by that alone.
import ./notation { Entry, Pairing }
import ./words { Mistake }

pub data Title { text: Text, named_at: Size? = none }

// Rounds are counted back from the final, so a team that starts late doesn't renumber its series.
pub data Round { number: Int, is_final: Bool = false }

pub fn Round.of_final(final: Entry) -> Round { Round { number: final.rounds(), is_final: true } }

pub fn Round.previous(self) -> Round { Round { number: @number - 1 } }

pub fn of(pairing: Pairing, round: Round) -> Title {
  if pairing.name is some(name) { return Title { text: name.text, named_at: name.start } }
  Title { text: if round.is_final { "Final" } else { "Round {round.number}" } }
}

// A proof's numbers have no limit, but a real round's fits in an Int.
spec fn round_before(round: Round) -> Round {
  Round { number: max(round.number - 1, Int.min_value()), is_final: false }
}

spec fn key_of(pairing: Pairing, round: Round) -> Text { words.key(of(pairing, round).text) }

// Some series in this part of the file has a title with this key.
pub spec fn has_title(entry: Entry, round: Round, key: Str) -> Bool {
  match entry {
    :team(_) => false
    :bye(inner) => has_title(inner, round_before(round), key)
    :series(pairing) => key_of(pairing, round) == key
      or has_title(pairing.top, round_before(round), key)
      or has_title(pairing.bottom, round_before(round), key)
  }
}

// No series has the title of one that leads to it.
pub spec fn are_distinct(entry: Entry, round: Round) -> Bool {
  match entry {
    :team(_) => true
    :bye(inner) => are_distinct(inner, round_before(round))
    :series(pairing) => {
      key = key_of(pairing, round)
      are_distinct(pairing.top, round_before(round))
        and are_distinct(pairing.bottom, round_before(round))
        and not has_title(pairing.top, round_before(round), key)
        and not has_title(pairing.bottom, round_before(round), key)
    }
  }
}

// The same goes for a whole file, whose last round is the final.
pub spec fn are_all_distinct(final: Entry) -> Bool {
  are_distinct(final, Round { number: final.rounds(), is_final: true })
}

pub fn check(final: Entry) {
  claim succeeds == are_all_distinct(final)

  var later = Map<Text, Title>()
  check_entry(final, Round.of_final(final), edit later)
}

// `later` has the title of each series that the entry leads to, by its key.
fn check_entry(entry: Entry, round: Round, edit later: Map<Text, Title>) {
  claim succeeds
    == (are_distinct(entry, round)
      and every key: Text { not ((old later).has(key) and has_title(entry, round, key)) })

  claim if succeeds {
    every key: Text { later.has(key) == (old later).has(key) }
  }

  match entry {
    :team(_) => {}
    :bye(inner) => check_entry(inner, round.previous(), edit later)
    :series(pairing) => {
      title = of(pairing, round)
      key = words.key(title.text)
      if later.get(key) is some(other) { fail clash(title, other) }

      later[key] = title
      check_entry(pairing.top, round.previous(), edit later)
      check_entry(pairing.bottom, round.previous(), edit later)
      _ = later.swap_remove(key)
    }
  }
}

fn clash(earlier: Title, later: Title) -> Mistake {
  (at, title, relation) = match (earlier.named_at, later.named_at) {
    (some(name), none) => (name, later.text, "this one leads to")
    (none, some(name)) => (name, earlier.text, "leads to this one")
    else => panic("no name is given twice, and each round has its own number")
  }

  Mistake {
    at,
    message: "{title} is the title of an unnamed series that {relation}, "
      + "so rename this series or name the other",
  }
}
