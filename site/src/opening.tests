// What's in view when a morning opens.
import test_tabs { BrowserTab, css, open_tab }
import ./steps { expect_in_plain_view, ring, welcome }

with test_tabs

// Turns the wheel over the photograph's column, as far as it goes.
fn scroll_down(tab: BrowserTab) { tab.scroll_by(css(".mantel"), 0.0, 1000.0) }

fn expect_whole_photograph(tab: BrowserTab, stranger: Str, height: Int) {
  expect tab.count(css(".newcomer[data-person={stranger}]")) == 1
  expect_in_plain_view(tab, ".portrait", height)
  expect tab.bounding_box(css(".portrait")).y > tab.bounding_box(css(".mantel")).y
  expect tab.is_focused(css("#diary"))
}

test "in a wide, short window, Monday and Wednesday open with the whole photograph in view" {
  set_time_limit(120s)
  (width, height) = each((932, 430), (1280, 500))
  tab = open_tab("/")
  tab.resize(width, height)
  scroll_down(tab)
  tab.click("Go to bed")
  expect_whole_photograph(tab, "felix", height)

  welcome(tab, [:broke_window, :drove, :cooked])
  tab.click("Go to bed")
  tab.click("Turn her away")
  ring(tab, :drove, :held_baby)
  tab.click("Go to bed")
  expect_whole_photograph(tab, "gus", height)
}
