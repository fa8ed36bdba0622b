// Sentences about the parts that a stranger needs, and how many stories have room for them.
import ../rules/calendar { Day }
import ../rules/people { Reading }
import ../rules/room { Forecast }
import ./voice { fit }

pub fn tally(day: Day, share: Int) -> Text {
  name = day.stranger.called
  if share == 0 { return "{name} needs {day.asks} parts" }
  if share < day.asks { "{name} needs {day.asks - share} more" } else { "{name} has {share} parts" }
}

pub fn too_little_room(day: Day, room: Int) -> Text {
  only = if room == 0 { "" } else { "only " }
  have = if room <= 1 { "has" } else { "have" }
  script = "[name] needs {day.asks} parts, but {only}{stories(room)} {have} room for [him]"
  fit(script, day.stranger)
}

pub fn foretelling(forecast: Forecast, reading: Reading) -> Text {
  day = forecast.day
  "Somebody born in {day.stranger.born(reading)} is coming tomorrow, and needs {day.asks} parts. "
    + "There is room in {stories(forecast.room)}."
}

fn stories(count: Int) -> Text {
  if count == 0 { "no story" } else { count.with_noun("story", "stories") }
}
