// Time is counted in whole minutes from the start of Monday, so the Sunday before is negative.

pub const hour = 60
pub const day = 24 * hour
pub const week = 7 * day

const day_names: List<Text> = ["Mon", "Tue", "Wed", "Thu", "Fri", "Sat", "Sun"]

pub type Hour = Int where 0 <= it < 24

// The claim says 60 and 1440, so that it checks `hour` and `day` too.
pub fn hour_of(minute: Int) -> Hour {
  claim if minute >= 0 { result * 60 <= minute % 1440 < result * 60 + 60 }

  minute.floor_mod(day) / hour
}

pub fn day_name(minute: Int) -> Text {
  name = day_names[minute.floor_mod(week) / day]
  if minute < 0 { "last {name}" } else if minute >= week { "next {name}" } else { name }
}

pub fn time_of_day(minute: Int) -> Text {
  "{hour_of(minute).zero_pad(2)}:{minute.floor_mod(hour).zero_pad(2)}"
}

pub fn day_and_time(minute: Int) -> Text { "{day_name(minute)} {time_of_day(minute)}" }

// A range that runs until midnight ends at 24:00, since it has none of the next day.
pub fn range_label(from: Int, to: Int) -> Text {
  end = if to.floor_mod(day) == 0 { "24:00" } else { time_of_day(to) }
  end_day = if day_name(to - 1) == day_name(from) { "" } else { "{day_name(to - 1)} " }
  "{day_and_time(from)} to {end_day}{end}"
}

pub fn duration(minutes: Int) -> Text {
  (hours, rest) = (minutes / hour, minutes % hour)
  if hours == 0 { "{rest} min" } else if rest == 0 { "{hours} h" } else { "{hours} h {rest} min" }
}

expect day_and_time(0) == "Mon 00:00"
expect day_and_time(day + 14 * hour + 5) == "Tue 14:05"
expect day_and_time(week - 1) == "Sun 23:59"
expect day_and_time(-1) == "last Sun 23:59"
expect day_and_time(week + 61) == "next Mon 01:01"
expect range_label(60, day) == "Mon 01:00 to 24:00"
expect range_label(60, day + 1) == "Mon 01:00 to Tue 00:01"
expect [0, 59, 60, 135].map(duration) == ["0 min", "59 min", "1 h", "2 h 15 min"]
