// What's in view, and what has the focus, when a morning, the reunion or a new week opens.
import test_tabs { BrowserTab, css, open_tab }
import ../rules/calendar { Day }
import ../rules/plays { felix_three, play_to }
import ../steps { expect_in_plain_view, open_week, pass_until, ring, save_unheard, welcome }

with test_tabs

// Turns the wheel over the photograph's column, as far as it goes.
fn scroll_down(tab: BrowserTab) { tab.scroll_by(css(".mantel"), 0.0, 1000.0) }

fn expect_whole_photograph(tab: BrowserTab, stranger: Str, height: Int) {
  expect tab.count(css(".newcomer[data-person={stranger}]")) == 1
  expect_in_plain_view(tab, ".portrait", height)
  expect tab.bounding_box(css(".portrait")).y > tab.bounding_box(css(".mantel")).y
  expect tab.is_focused(css(".diary"))
}

test "in a wide, short window, Monday and Wednesday open with the whole photograph in view" {
  set_time_limit(120s)
  (width, height) = each((932, 430), (1280, 500))
  tab = open_tab("/")
  tab.resize(width, height)
  scroll_down(tab)
  tab.click("Go to bed")
  expect_whole_photograph(tab, "felix", height)

  welcome(tab, felix_three)
  tab.click("Go to bed")
  tab.click("Turn her away")
  ring(tab, :drove, :held_baby)
  tab.click("Go to bed")
  expect_whole_photograph(tab, "gus", height)
}

// Every way that a tab can come to show a morning.
type Waking = bed | think_again | bed_in_other_tab | press_when_out_of_date

const windows: List<(Int, Int)> = [
  (320, 256), (320, 568), (667, 375), (901, 260), (932, 430), (1024, 600), (1280, 200), (1280, 800),
]

test "any morning opens on the top of the photograph, in any window, wherever you had scrolled" {
  set_time_limit(120s)
  (waking, shape) = (Waking.all[each(0..Waking.all.size)], each(0..windows.size))
  (width, height) = windows[shape]
  night = Day.all[(shape + Int(waking)) % 5]
  tab = open_week(play_to(:scapegoat, until: :evening(night)))
  tab.resize(width, height)
  scroll_down(tab)
  tab.focus(css(".contents button:last-child"))
  tab.press("enter")
  match waking {
    :bed => tab.press_in("Go to bed", "enter")
    :think_again => tab.press_in("Think again", "enter")
    :bed_in_other_tab => open_tab("/").press_in("Go to bed", "enter")
    :press_when_out_of_date => {
      save_unheard(tab, play_to(:scapegoat, until: :morning(:saturday)))
      tab.press_in("Go to bed", "enter")
    }
  }

  // Nothing is scrolled, and the top of the photograph is above the bar.
  (masthead, photograph) = (tab.bounding_box(css(".masthead")), tab.bounding_box(css(".portrait")))
  expect masthead.y == 0.0 and photograph.y > masthead.height
  expect photograph.y + 40.0 < min(F64(height), tab.bounding_box(css(".answer")).y)
  expect tab.is_focused(css(".diary")) == (waking != :bed_in_other_tab)
}

fn is_at_top(tab: BrowserTab) -> Bool { tab.bounding_box(css(".masthead")).y == 0.0 }

test "the reunion opens at the top of the page with the focus, and so does the week after it" {
  set_time_limit(120s)
  tab = open_tab("/")
  tab.resize(1280, 800)
  pass_until(tab, :evening(:saturday))
  tab.scroll_by(css("html"), 0.0, 2000.0)
  tab.focus("Go to bed")
  expect not is_at_top(tab)
  tab.press("enter")
  expect tab.is_focused(css(".reunion")) and is_at_top(tab)

  tab.focus("Live the week again")
  expect not is_at_top(tab)
  tab.press("enter")
  expect tab.has_text(css(".diary"), "Mum turns seventy in a week")
  expect tab.is_focused(css(".diary")) and is_at_top(tab)
}
