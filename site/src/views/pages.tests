import test_tabs { BrowserTab, css }
import ../steps { open_monday }

with test_tabs

// Only the album has a row of years.
fn expect_open(tab: BrowserTab, leaf: Leaf) {
  expect tab.texts(css("[role=tab][aria-selected=true]")) == ["{leaf.title}"]
  expect tab.count(css(".character")) == if leaf == :characters { 4 } else { 0 }
  expect tab.count(css(".contents")) == Int(leaf == :album)
}

test "Characters stays open as the week goes on, and a reload opens the Album" {
  tab = open_monday()
  tab.resize(1280, 800)
  for button in ["Characters", "Turn him away", "Think again", "Turn him away", "Go to bed"] {
    tab.click(button)
    expect_open(tab, :characters)
  }

  tab.reload()
  expect tab.is_visible("Tuesday morning")
  expect_open(tab, :album)
}
