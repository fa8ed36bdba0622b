import test_tabs { css, open_tab }
import ../steps { open_save, play_week }

with test_tabs

test "an ending that's been found has its title, and each of the others a hint" {
  tab = open_tab("/")
  play_week(tab, :as_it_was)
  expect tab.is_visible("You’ve found 1 of 6 endings")
  expect tab.texts(css(".endings li")) == [
    "Just As It Was",
    "Let someone in, but leave a sibling burdened.",
    "Free all four siblings, at a stranger’s expense.",
    "Lose someone.",
    "Lose all four.",
    "Lose nobody, and leave nobody burdened.",
  ]
}

test "endings are collected across weeks, once each" {
  tab = open_tab("/")
  play_week(tab, :as_it_was)
  tab.click("Live the week again")
  play_week(tab, :scapegoat)
  expect tab.texts(css(".masthead del")) == ["Gus", "Iris", "Otto", "Vera"]
  tab.click("Live the week again")
  play_week(tab, :as_it_was)
  expect tab.is_visible("You’ve found 2 of 6 endings")
  expect tab.texts(css(".found")) == ["Just As It Was", "Somebody Has to Be the One"]
}

test "an ending that a save lists three times counts once" {
  tab = open_save(`{"record":{"hour":"reunion"},"endings":["as_it_was","as_it_was","as_it_was"]}`)
  expect tab.texts(css(".endings h2")) == ["You’ve found 1 of 6 endings"]
  expect tab.texts(css(".found")) == ["Just As It Was"]
}
