import ./helpers/basics { at, closure }

test "a time prints as it was written" {
  text = each("2027-01-09 05:40", "2028-02-29 00:00", "1969-12-31 23:59", "9999-12-31 23:59")
  expect "{at(text)}" == text
}

test "anything else isn't a time" {
  text = each("", "2027-01-09", "2027-02-29 05:40", "2027-01-09 24:00", "2027-01-09 05:40:30")
  expect LocalTime.read(text) is none
}

expect at("2027-12-31 23:50").plus(15) == at("2028-01-01 00:05")
expect at("2027-12-31 23:59").seen_from(at("2027-12-31 00:00")) == "23:59"
expect at("2028-01-01 00:05").seen_from(at("2027-12-31 23:50")) == "2028-01-01 00:05"

test "a closure runs from the first minute of its first date to the last minute of its last" {
  ban = [closure("ban", "2027-03-01", "2027-04-30")]
  expect next_closing(ban, at("2027-02-28 23:59")) == Closing { name: "ban", in_minutes: 1 }
  expect next_closing(ban, at("2027-03-01 00:00")) == Closing { name: "ban", in_minutes: 0 }
  expect next_closing(ban, at("2027-04-30 23:59")) == Closing { name: "ban", in_minutes: 0 }
  expect next_closing(ban, at("2027-05-01 00:00")) is none
}

test "closures may be unsorted, overlapping or absent" {
  closures = [
    closure("later", "2027-03-03", "2027-03-09"),
    closure("over", "2026-10-13", "2026-11-03"),
    closure("sooner", "2027-03-01", "2027-03-04"),
  ]

  start = at("2027-02-28 22:00")
  expect next_closing(closures, start) == Closing { name: "sooner", in_minutes: 120 }
  expect next_closing([], start) is none
}
