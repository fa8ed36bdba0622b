import test_tabs { css }
import ../steps { open_monday, pass_until }

with test_tabs

test "each morning brings its own stranger, whom the row of days then names" {
  tab = open_monday()
  expect tab.has_text(css("blockquote"), "I could have broken that window. — Felix, born 1963")
  pass_until(tab, :morning(:thursday))
  expect tab.is_visible("Thursday morning") and tab.is_visible("The one in the red scarf")
  expect tab.has_text(css("blockquote"), "something in them. — Iris, 1966–1989")
  expect tab.texts(css(".tally")) == ["Iris needs 6 parts"]
  today = css(".masthead [aria-current=true]")
  expect tab.count(today) == 1 and tab.has_text(today, "Iris")
  expect not tab.has_text(css(".masthead"), "Otto")
}

test "the row of days strikes out a stranger for as long as they're turned away" {
  tab = open_monday()
  tab.resize(1280, 800)
  tab.click("Characters")
  tab.click("Turn him away")
  expect tab.texts(css(".masthead del")) == ["Felix"]
  tab.click("Think again")
  expect tab.count(css(".masthead del")) == 0
  pass_until(tab, :morning(:tuesday))
  expect tab.texts(css(".masthead del")) == ["Felix"]
  expect tab.texts(css(".masthead li"))
    == ["Mon Felix", "Tue Nell", "Wed ·", "Thu ·", "Fri ·", "Sat ·", "Sun Reunion"]
}
