import test_tabs { css, open_tab }
import ../steps { play_week }

with test_tabs

test "an ending that's been found has its title, and each of the others a hint" {
  tab = open_tab("/")
  play_week(tab, :as_it_was)
  expect tab.is_visible("You’ve found 1 of 6 endings")
  expect tab.texts(css(".endings li")) == [
    "Just As It Was",
    "Let someone in, but leave a sibling burdened.",
    "Free all four siblings, at a stranger’s expense.",
    "Lose someone.",
    "Lose all four.",
    "Lose nobody, and leave nobody burdened.",
  ]
}
