import test_tabs { css, open_tab }
import ../model { held_by, with_all_offered }
import ../rules/call { Call }
import ../rules/plays { felix_three, play_at_random, play_giving }
import ../steps { open_monday, open_week, press_parts, turn_away }

with test_tabs

test "the evening's entry follows your answer" {
  tab = open_monday()
  press_parts(tab, [:drove, :cooked, :signed_forms])
  tab.click("Welcome Felix")
  expect tab.has_text(css("#diary"), "still a vegetarian")
  expect tab.texts(css("#diary li"))
    == ["Ruth becomes the daredevil, with 6 parts left.", "Felix becomes the responsible one."]
  tab.click("Think again")
  tab.click("Turn him away")
  expect tab.has_text(css("#diary"), "only wall again") and tab.count(css("#diary li")) == 0
}

test "the diary says who is coming, from Monday night to Friday night" {
  tab = open_tab("/")
  var foretold = tab.texts(css(".forecast"))
  for _ in Day.all {
    tab.click("Go to bed")
    expect tab.count(css(".forecast")) == 0
    turn_away(tab)
    foretold += tab.texts(css(".forecast"))
  }

  expect foretold == [
    "Somebody born in 1973 is coming tomorrow, and needs 4 parts. There is room in 11 stories.",
    "Somebody born in 1957 is coming tomorrow, and needs 5 parts. There is room in 10 stories.",
    "Somebody born in 1966 is coming tomorrow, and needs 6 parts. There is room in 9 stories.",
    "Somebody born in 1971 is coming tomorrow, and needs 7 parts. There is room in 11 stories.",
    "Somebody born in 1965 is coming tomorrow, and needs 8 parts. There is room in 12 stories.",
  ]
}

test "the forecast words one story and no story" {
  (seed, stories) = each((3, "1 story"), (38, "no story"))
  expect open_week(play_at_random(u32(seed), :evening(:friday))).texts(css(".forecast"))
    == ["Somebody born in 1965 is coming tomorrow, and needs 8 parts. There is room in {stories}."]
}

test "the room that's foretold is the most parts that can be given" (seed: u32, today: Day) {
  var week = play_at_random(seed, :evening(today))
  foretold = forecast(week).map(it => (it.day, it.room))
  week.sleep()
  expect foretold
    == week.asking().map(day => (day, held_by(with_all_offered(week), day.stranger).size))
}

test "the diary tells of the call after the welcome, until you take it back" {
  var week = play_giving([felix_three, [:baby, :sang, :not_woken, :took_boat]], :evening(:tuesday))
  before = open_week(week).screen()
  week.ring(Call { part: :drove, exchange: :danced })
  tab = open_week(week)
  expect tab.texts(css(".call p, .call blockquote")) == [
    "I rang Felix, and asked for the one who drove. I offered him the one who danced with Aunt Vi.",
    "A swap? Go on, then. I’d only just got that one to fit, but no harm done. — Felix",
  ]
  expect tab.texts(css("#diary li")) == [
    "Ruth becomes the responsible one, with 6 parts left.",
    "Josie is still the forgotten one, with 8 parts left.",
    "Kit is still the pet, with 7 parts left.",
    "Nell becomes the forgotten one.",
    "Ruth is still the responsible one, with 7 parts.",
    "Danny is still the black sheep, with 7 parts.",
    "Felix is still the responsible one, with 3 parts.",
  ]
  tab.click("Take back the call")
  expect tab.screen() == before and tab.is_focused(css("#diary"))
}
