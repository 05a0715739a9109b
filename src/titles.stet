// What each series is called. A team's series have to be told apart by that alone.
import ./notation { Entry, Pairing }
import ./words { Mistake }

pub data Title { text: Text, named_at: Size? = none }

pub fn of(pairing: Pairing, round: Int, is_final: Bool) -> Title {
  if pairing.name is some(name) { return Title { text: name.text, named_at: name.start } }
  Title { text: if is_final { "Final" } else { "Round {round}" } }
}

// A proof's numbers have no limit, but a real round's fits in an Int.
spec fn key_of(pairing: Pairing, round: Int, is_final: Bool) -> Text {
  words.key(of(pairing, min(max(round, Int.min_value()), Int.max_value()), is_final).text)
}

// Some series in this part of the file has a title with this key.
pub spec fn has_title(entry: Entry, round: Int, is_final: Bool, key: Str) -> Bool {
  match entry {
    :team(_) => false
    :bye(inner) => has_title(inner, round - 1, false, key)
    :series(pairing) => key_of(pairing, round, is_final) == key
      or has_title(pairing.top, round - 1, false, key)
      or has_title(pairing.bottom, round - 1, false, key)
  }
}

// No series has the title of one that leads to it.
pub spec fn are_distinct(entry: Entry, round: Int, is_final: Bool) -> Bool {
  match entry {
    :team(_) => true
    :bye(inner) => are_distinct(inner, round - 1, false)
    :series(pairing) => {
      key = key_of(pairing, round, is_final)
      are_distinct(pairing.top, round - 1, false)
        and are_distinct(pairing.bottom, round - 1, false)
        and not has_title(pairing.top, round - 1, false, key)
        and not has_title(pairing.bottom, round - 1, false, key)
    }
  }
}

pub fn check(final: Entry) {
  claim succeeds == are_distinct(final, final.rounds(), true)

  var later = Map<Text, Title>()
  check_entry(final, final.rounds(), true, edit later)
}

// `later` has the title of each series that the entry leads to, by its key.
fn check_entry(entry: Entry, round: Int, is_final: Bool, edit later: Map<Text, Title>) {
  claim succeeds
    == (are_distinct(entry, round, is_final) and every key: Text {
      not ((old later).has(key) and has_title(entry, round, is_final, key))
    })

  claim if succeeds {
    every key: Text { later.has(key) == (old later).has(key) }
  }

  match entry {
    :team(_) => {}
    :bye(inner) => check_entry(inner, round - 1, false, edit later)
    :series(pairing) => {
      title = of(pairing, round, is_final)
      key = words.key(title.text)
      if later.get(key) is some(other) { fail clash(title, other) }

      later[key] = title
      check_entry(pairing.top, round - 1, false, edit later)
      check_entry(pairing.bottom, round - 1, false, edit later)
      _ = later.swap_remove(key)
    }
  }
}

fn clash(earlier: Title, later: Title) -> Mistake {
  (at, title, relation) = match (earlier.named_at, later.named_at) {
    (some(name), none) => (name, later.text, "this one leads to")
    (none, some(name)) => (name, earlier.text, "leads to this one")
    else => panic("no name is given twice, and each round has its own number")
  }

  Mistake {
    at,
    message: "{title} is the title of an unnamed series that {relation}, "
      + "so rename this series or name the other",
  }
}
