// Reads and prints times as the facility's wall clock shows them, with no time zone.
import time

// Reads a time such as "2027-01-04 09:30". It may have seconds, and a T in place of the space.
pub fn parse(text: Str) -> Moment? {
  (day, clock) = if text.has('T') { text.cut('T') } else { text.cut(' ') }
  date = try time.Date.parse(day)
  date.at(try time.TimeOfDay.parse(try clock))
}

pub fn format(at: Moment) -> Text {
  clock = time.time_of_day(at)
  if clock.second != 0 or clock.ms != 0 { return "{time.date(at)} {clock}" }
  "{time.date(at)} {clock.hour.zero_pad(2)}:{clock.minute.zero_pad(2)}"
}

expect parse("2027-01-04 09:30").map(at => format(at)) == "2027-01-04 09:30"
expect parse("2027-01-04T09:30:15").map(at => format(at)) == "2027-01-04 09:30:15"
expect parse(each("", "2027-01-04", "2027-02-30 09:30", "2027-01-04 09:30+01:00")) is none
