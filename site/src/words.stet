// How times are put into words.
import ./rules/cities { City }
import ./rules/hours { Hours, Span, day, hour }
import ./rules/rota { Rota, standard_rota }
import ./rules/shifts { DayKind }

const weekdays: List<Text> = ["Mon", "Tue", "Wed", "Thu", "Fri", "Sat", "Sun"]

pub fn weekday(moment: Int) -> Text { weekdays[moment.floor_div(day).floor_mod(7)] }

pub fn time_of_day(moment: Int) -> Text {
  minutes = moment.floor_mod(day)
  "{(minutes / hour).zero_pad(2)}:{(minutes % hour).zero_pad(2)}"
}

pub fn day_and_time(moment: Int) -> Text { "{weekday(moment)} {time_of_day(moment)}" }

pub fn time_in(city: City, moment: Int) -> Text { time_of_day(moment + city.offset) }

// Hours that last until midnight end at 24:00, or a whole day would read as no time at all.
pub fn hours(hours: Hours) -> Text {
  "{time_of_day(hours.from)}–{if hours.to == day { "24:00" } else { time_of_day(hours.to) }}"
}

// A customer's hours, on Lisbon's clock.
pub fn in_lisbon(hours: Hours) -> Text {
  "{time_of_day(hours.from - hours.offset)}–{time_of_day(hours.to - hours.offset)}"
}

pub fn whole_hours(hours: Hours) -> Text {
  "{(hours.from / hour).zero_pad(2)}–{(hours.to / hour).zero_pad(2)}"
}

pub fn name_of(rota: Rota) -> Str {
  if rota == standard_rota { "the standard rota" } else { "your rota" }
}

pub fn open_hours(rota: Rota) -> Text {
  (on_weekdays, at_weekend) = (hours(rota.open_hours(:weekdays)), hours(rota.open_hours(:weekend)))
  if on_weekdays == at_weekend { return "{on_weekdays} every day" }
  "{on_weekdays} {DayKind.weekdays.phrase} and {at_weekend} {DayKind.weekend.phrase}"
}

// Hours are never rolled up into days, since a day of working time isn't 24 hours.
pub fn duration(minutes: Int) -> Text {
  if minutes < hour { return "{minutes}m" }
  if minutes % hour == 0 { return "{minutes / hour}h" }
  "{minutes / hour}h {minutes % hour}m"
}

pub fn gap(kind: DayKind, span: Span) -> Text {
  "Nobody is in from {time_of_day(span.from)} to {time_of_day(span.to)} {kind.phrase}."
}

pub fn days(count: F64?) -> Text { count?.to_fixed(2) else "–" }

expect day_and_time(8 * day + 65) == "Tue 01:05" and day_and_time(-1) == "Sun 23:59"
expect time_in(:mumbai, 20 * hour) == "01:30" and time_in(:san_francisco, hour) == "17:00"
expect [0, 59, 60, 1501].map(duration) == ["0m", "59m", "1h", "25h 1m"]

expect hours(Hours { from: 0, to: day }) == "00:00–24:00"
  and whole_hours(Hours { from: 0, to: 8 * hour }) == "00–08"

expect open_hours(standard_rota) == "06:00–23:00 every day"
