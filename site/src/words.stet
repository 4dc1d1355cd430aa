// How times are put into words.
import ./rules/cities { City }
import ./rules/hours { Hours, day, hour }

const weekdays: List<Text> = ["Mon", "Tue", "Wed", "Thu", "Fri", "Sat", "Sun"]

pub fn weekday(moment: Int) -> Text { weekdays[moment.floor_div(day).floor_mod(7)] }

pub fn time_of_day(moment: Int) -> Text {
  minutes = moment.floor_mod(day)
  "{(minutes / hour).zero_pad(2)}:{(minutes % hour).zero_pad(2)}"
}

pub fn day_and_time(moment: Int) -> Text { "{weekday(moment)} {time_of_day(moment)}" }

pub fn time_in(city: City, moment: Int) -> Text { time_of_day(moment + city.offset) }

pub fn hours(hours: Hours) -> Text { "{time_of_day(hours.from)}–{time_of_day(hours.to)}" }

// Hours are never rolled up into days, since a day of working time isn't 24 hours.
pub fn duration(minutes: Int) -> Text {
  if minutes < hour { return "{minutes}m" }
  if minutes % hour == 0 { return "{minutes / hour}h" }
  "{minutes / hour}h {minutes % hour}m"
}

pub fn days(count: F64?) -> Text { count?.to_fixed(2) else "–" }

expect day_and_time(8 * day + 65) == "Tue 01:05" and day_and_time(-1) == "Sun 23:59"
expect time_in(:mumbai, 20 * hour) == "01:30" and time_in(:san_francisco, hour) == "17:00"
expect [0, 59, 60, 1501].map(duration) == ["0m", "59m", "1h", "25h 1m"]
