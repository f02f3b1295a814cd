// Values that the tests of several modules build.
import time
import ./calendar { Closure, LocalTime }

pub fn at(text: Str) -> LocalTime { LocalTime.read(text) else panic("not a time") }

pub fn closure(name: Str, first: Str, last: Str) -> Closure {
  Closure {
    name,
    first: time.Date.parse(first) else panic("not a date"),
    last: time.Date.parse(last) else panic("not a date"),
  }
}
