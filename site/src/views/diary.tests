import test_tabs { css, open_tab }
import ../rules/plays { play_at_random }
import ../steps { open_monday, open_week, press_parts, turn_away }

with test_tabs

test "the evening's entry follows your answer" {
  tab = open_monday()
  press_parts(tab, [:drove, :cooked, :signed_forms])
  tab.click("Welcome Felix")
  expect tab.has_text(css(".diary"), "still a vegetarian")
  expect tab.texts(css(".diary li"))
    == ["Ruth becomes the daredevil, with 6 parts left.", "Felix becomes the responsible one."]
  tab.click("Think again")
  tab.click("Turn him away")
  expect tab.has_text(css(".diary"), "only wall again") and tab.count(css(".diary li")) == 0
}

test "the diary says who is coming, from Monday night to Friday night" {
  tab = open_tab("/")
  var foretold = tab.texts(css(".forecast"))
  for _ in Day.all {
    tab.click("Go to bed")
    expect tab.count(css(".forecast")) == 0
    turn_away(tab)
    foretold += tab.texts(css(".forecast"))
  }

  expect foretold == [
    "Somebody born in 1973 is coming tomorrow, and needs 4 parts. There is room in 11 stories.",
    "Somebody born in 1957 is coming tomorrow, and needs 5 parts. There is room in 10 stories.",
    "Somebody born in 1966 is coming tomorrow, and needs 6 parts. There is room in 9 stories.",
    "Somebody born in 1971 is coming tomorrow, and needs 7 parts. There is room in 11 stories.",
    "Somebody born in 1965 is coming tomorrow, and needs 8 parts. There is room in 12 stories.",
  ]
}

test "the forecast words one story and no story" {
  (seed, stories) = each((3, "1 story"), (38, "no story"))
  expect open_week(play_at_random(u32(seed), :evening(:friday))).texts(css(".forecast"))
    == ["Somebody born in 1965 is coming tomorrow, and needs 8 parts. There is room in {stories}."]
}
