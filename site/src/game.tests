import test_tabs { css, open_tab }
import ./steps { open_monday, open_save, play_week, press_parts }

with test_tabs

test "starting over asks first" {
  tab = open_monday()
  press_parts(tab, [:drove])
  tab.click("Start over")
  tab.press("escape")
  expect tab.count(css(".retold")) == 1
  tab.click("Start over")
  tab.click("Start the week over")
  expect tab.count(css(".retold")) == 0 and tab.is_disabled("Start over")
}

test "starting over keeps the endings that you've found" {
  tab = open_save(`{"record":{"hour":{"morning":"friday"}},"endings":["cuckoos"]}`)
  tab.click("Start over")
  tab.click("Start the week over")
  play_week(tab, :as_it_was)
  expect tab.texts(css(".found")) == ["Just As It Was", "A Lovely Family"]
}

test "endings are collected across weeks, once each" {
  tab = open_tab("/")
  play_week(tab, :as_it_was)
  tab.click("Live the week again")
  play_week(tab, :scapegoat)
  expect tab.texts(css(".masthead del")) == ["Gus", "Iris", "Otto", "Vera"]
  tab.click("Live the week again")
  play_week(tab, :as_it_was)
  expect tab.is_visible("You’ve found 2 of 6 endings")
  expect tab.texts(css(".found")) == ["Just As It Was", "Somebody Has to Be the One"]
}

test "an ending that a save lists three times counts once" {
  tab = open_save(`{"record":{"hour":"reunion"},"endings":["as_it_was","as_it_was","as_it_was"]}`)
  expect tab.texts(css(".endings h2")) == ["You’ve found 1 of 6 endings"]
  expect tab.texts(css(".found")) == ["Just As It Was"]
}
