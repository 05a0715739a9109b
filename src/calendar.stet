// When a game is played.
import time { Date, TimeOfDay }

const weekdays: [Str; 7] = ["Mon", "Tue", "Wed", "Thu", "Fri", "Sat", "Sun"]

pub data GameDate { day: Date, time: TimeOfDay? = none }

GameDate is Shown {
  fn text(self) -> Text {
    day = "{weekdays[@day.weekday() - 1]} {@day}"
    start = @time else return day
    "{day} {start.hour.zero_pad(2)}:{start.minute.zero_pad(2)}"
  }
}

// Reads YYYY-MM-DD, with an optional HH:MM after one space.
pub fn GameDate.parse(text: Str) -> GameDate? {
  (written_day, written_time) = text.cut(' ')
  day = try Date.parse(written_day)
  clock = written_time else return GameDate { day }

  // TimeOfDay would also take seconds.
  if clock.size != "HH:MM".size { return none }
  GameDate { day, time: try TimeOfDay.parse(clock) }
}

// Games go by day and then by time. One with no time comes last in its day, and one with no date
// comes last of all.
pub spec fn goes_before(a: GameDate?, b: GameDate?) -> Bool {
  first = a else return false
  second = b else return true
  if first.day != second.day { return first.day < second.day }
  first.time is some(start) and if second.time is some(other) { start < other } else { true }
}

pub fn sort_key(date: GameDate?) -> (Int, Int) {
  last = Int.max_value()
  known = date else return (last, last)
  (known.day.day_number(), known.time?.ms_since_midnight() else last)
}

// Each game that has a date is on a later day than all the games before it.
pub spec fn are_in_order(dates: [GameDate?]) -> Bool {
  every later in 0..dates.size {
    every earlier in 0..later {
      if dates[earlier] is some(first) and dates[later] is some(second) { first.day < second.day }
    }
  }
}
