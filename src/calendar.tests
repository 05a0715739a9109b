test "a date is a real day, with an optional time" {
  expect GameDate.parse("2028-02-29") is some(date) and "{date.day}" == "2028-02-29"
  expect GameDate.parse("2027-04-18")?.time is none
  expect GameDate.parse("2027-04-18 00:00")?.time == TimeOfDay.of(0, 0, 0)
  expect GameDate.parse("2027-04-18 23:59")?.time == TimeOfDay.of(23, 59, 0)
}

test "an impossible day or time, or another way to write one, isn't a date" {
  expect GameDate.parse(each("2027-02-29", "2100-02-29", "2027-04-31", "2027-13-01", "2027-04-00"))
    is none
  expect GameDate.parse(each("2027-4-18", "27-04-18", "+027-04-18", "2027-04-18T19:30", "? 19:30"))
    is none
  expect GameDate.parse("2027-04-18 " + each("24:00", "19:60", "7:30", "+7:30", "19:30:00", "7 pm"))
    is none
}

test "a date is shown with its weekday, and any time" {
  (weekday, written) =
    each(("Sun", "2027-05-09 09:05"), ("Mon", "2027-05-03"), ("Sat", "0000-01-01"))
  expect GameDate.parse(written) is some(date) and "{date}" == "{weekday} {written}"
}
