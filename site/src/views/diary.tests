import test_tabs { css, open_tab }
import ../steps { open_monday, press_parts, turn_away }

with test_tabs

test "each morning brings its own stranger, whom the row of days then names" {
  tab = open_monday()
  expect tab.has_text(css("blockquote"), "I could have broken that window. — Felix, born 1963")
  turn_away(tab, 3)
  expect tab.is_visible("Thursday morning") and tab.is_visible("The one in the red scarf")
  expect tab.has_text(css("blockquote"), "something in them. — Iris, 1966–1989")
  expect tab.texts(css(".tally")) == ["Iris needs 6 parts"]
  today = css(".masthead [aria-current=true]")
  expect tab.count(today) == 1 and tab.has_text(today, "Iris")
  expect not tab.has_text(css(".masthead"), "Otto")
}

test "the evening's entry follows your answer" {
  tab = open_monday()
  press_parts(tab, [:drove, :cooked, :signed_forms])
  tab.click("Welcome Felix")
  expect tab.has_text(css("#diary"), "still a vegetarian")
  expect tab.texts(css("#diary li"))
    == ["Ruth becomes the daredevil, with 6 parts left.", "Felix becomes the responsible one."]
  tab.click("Think again")
  tab.click("Turn him away")
  expect tab.has_text(css("#diary"), "only wall again") and tab.count(css("#diary li")) == 0
}

test "a double click on Go to bed doesn't answer the next stranger" {
  tab = open_tab("/")
  tab.double_click("Go to bed")
  expect tab.is_visible("Monday morning")
}
