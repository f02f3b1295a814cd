// Times on the local clock, and the dates on which fishing is closed.
import json { Json }
import time

const minutes_per_day = 24 * 60

// A time on the local clock, in minutes since 1970 began. Bangladesh doesn't change its clocks, so
// there are no time zones here.
pub data LocalTime { minutes: Int }

pub LocalTime is Shown {
  fn text(self) -> Text { "{@date()} {@clock()}" }
}

pub LocalTime is FromText {
  misfit = "must be a date and a time, such as 2027-01-09 05:40"

  fn read(text: Str) -> LocalTime? {
    (day, rest) = text.cut(' ')
    clock = try rest
    if clock.size != "HH:MM".size { return none }
    date = try time.Date.parse(day)
    of_day = try time.TimeOfDay.parse(clock)
    LocalTime { minutes: date.day_number() * minutes_per_day + of_day.hour * 60 + of_day.minute }
  }
}

pub fn LocalTime.plus(self, minutes: Int) -> LocalTime { LocalTime { minutes: @minutes + minutes } }

pub fn LocalTime.date(self) -> time.Date {
  claim every date: time.Date {
    if date.day_number() == @minutes.floor_div(1440) { result == date }
  }

  time.date(Moment.from_seconds(@minutes * 60))
}

// The time of day, with its date only if that isn't the start's.
pub fn LocalTime.seen_from(self, start: LocalTime) -> Text {
  if @date() == start.date() { @clock() } else { "{self}" }
}

fn LocalTime.clock(self) -> Text {
  of_day = @minutes.floor_mod(minutes_per_day)
  "{(of_day / 60).zero_pad(2)}:{(of_day % 60).zero_pad(2)}"
}

// A run of closed dates, which includes its first and its last.
pub data Closure { name: Text, first: time.Date, last: time.Date }
  where first <= last, "has its last date before its first"

pub Closure is Json

// Whether a minute of the local clock falls on one of a closure's dates.
pub spec fn is_closed(closure: Closure, minute: Int) -> Bool {
  closure.first.day_number() <= minute.floor_div(1440) <= closure.last.day_number()
}

// A closure, and the minutes left until it begins. That's 0 if it has begun.
pub data Closing { name: Text, in_minutes: Size }

// Finds the first closed minute from `start` on.
pub fn next_closing(closures: [Closure], start: LocalTime) -> Closing? {
  claim every minute: Int {
    if start.minutes <= minute and closures.any(closure => is_closed(closure, minute)) {
      result is some(closing) and start.minutes + closing.in_minutes <= minute
    }
  }

  claim if result is some(closing) {
    any closure in closures {
      closure.name == closing.name and is_closed(closure, start.minutes + closing.in_minutes)
    }
  }

  var next: Closing? = none
  for closure in closures {
    begins = max(closure.first.day_number() * minutes_per_day, start.minutes)
    ends = (closure.last.day_number() + 1) * minutes_per_day
    if begins >= ends { continue }
    in_minutes = begins - start.minutes
    if next is some(earlier) and earlier.in_minutes <= in_minutes { continue }
    next = Closing { name: closure.name, in_minutes }
  }

  next
}
