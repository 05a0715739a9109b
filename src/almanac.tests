// The model's own calendar. It counts days from a Monday, and passes a new year and a leap day.

const months: [(Str, Int); 5] = [
  ("2027-12", 31),
  ("2028-01", 31),
  ("2028-02", 29),
  ("2028-03", 31),
  ("2028-04", 30),
]

// These are in the order of a day's schedule.
pub table Hour | text: Str {
  midnight     | " 00:00"
  morning      | " 09:45"
  evening      | " 19:30"
  untimed      | ""
}

pub data When { day: Int, hour: Hour }

// Day 0 is 2027-12-27.
pub fn day_text(day: Int) -> Text {
  var left = 27 + day
  for (month, days) in months {
    if left <= days { return "{month}-{left.zero_pad(2)}" }
    left -= days
  }

  panic("the model's playoffs end by April")
}

pub fn When.written(self) -> Text { "{day_text(@day)}{@hour.text}" }

pub fn When.spoken(self) -> Text {
  weekday = ["Mon", "Tue", "Wed", "Thu", "Fri", "Sat", "Sun"][@day.floor_mod(7)]
  "{weekday} {@written()}"
}
