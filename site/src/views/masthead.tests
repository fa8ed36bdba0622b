import test_tabs { css }
import ../steps { open_monday, pass_until }

with test_tabs

test "the row of days strikes out a stranger for as long as they're turned away" {
  tab = open_monday()
  tab.resize(1280, 800)
  tab.click("Characters")
  tab.click("Turn him away")
  expect tab.texts(css(".masthead del")) == ["Felix"]
  tab.click("Think again")
  expect tab.count(css(".masthead del")) == 0
  pass_until(tab, :morning(:tuesday))
  expect tab.texts(css(".masthead del")) == ["Felix"]
  expect tab.texts(css(".masthead li"))
    == ["Mon Felix", "Tue Nell", "Wed ·", "Thu ·", "Fri ·", "Sat ·", "Sun Reunion"]
}
