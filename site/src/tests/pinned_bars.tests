// The tabs and the answer bar lie over the page, and mustn't hide what you're using.
import test_tabs { BrowserTab, css }
import ../rules/parts { Part }
import ../rules/plays { play_crowded }
import ../steps { expect_in_plain_view, open_monday, open_week, press_parts }

with test_tabs

// The bar is at its tallest with news of all four siblings.
fn open_with_tall_bar(width: Int, height: Int) -> BrowserTab {
  tab = open_monday()
  press_parts(tab, [:drove, :broke_window, :commentated, :wore_cosy])
  tab.resize(width, height)
  tab
}

test "at 400% zoom, the tabs and the bar don't cover the whole album" {
  tab = open_with_tall_bar(320, 256)
  tab.focus(css("#part-drove button"))
  expect not tab.bounding_box(css(":focus")).overlaps(tab.bounding_box(css(".answer")))
}

const window_shapes: List<(Int, Int)> = [
  (320, 256), (320, 360), (320, 568), (601, 260), (667, 375), (901, 260), (1280, 200),
]

test "whichever gift has the focus is in plain view, in a window of any shape" {
  set_time_limit(120s)
  (width, height) = window_shapes[each(0..window_shapes.size)]
  tab = open_with_tall_bar(width, height)
  tab.focus(css("#part-held_baby button"))
  for key in List.filled(12, "tab") + List.filled(6, "shift+tab") {
    tab.press(key)
    expect_in_plain_view(tab, ".gift:focus", height)
  }
}

// Iris has too little room, and is trying on a part from each sibling.
fn open_with_crowded_bar(width: Int, height: Int) -> BrowserTab {
  var week = play_crowded()
  for part in [Part.broke_window, :said_word, :left_gate, :built_rocket, :wrote_letter] {
    week.give(part)
  }

  tab = open_week(week)
  tab.resize(width, height)
  tab
}

test "a bar that tells of too little room doesn't cover the focused gift either" {
  set_time_limit(120s)
  (width, height) = window_shapes[each(0..window_shapes.size)]
  tab = open_with_crowded_bar(width, height)
  tab.focus(css("#part-broke_window button"))
  for key in List.filled(4, "tab") + List.filled(4, "shift+tab") {
    tab.press(key)
    expect_in_plain_view(tab, ".gift:focus", height)
  }
}

test "a phone shows all of the sentence about room, and both answers" {
  set_time_limit(120s)
  (width, height) = each((320, 568), (360, 740), (414, 800), (667, 375))
  tab = open_with_crowded_bar(width, height)
  boxes = tab.bounding_boxes(css(".tally p, .answer-buttons button"))
  expect boxes.size == 3 and not tab.overflows_horizontally(css(".tally p"))
  for box in boxes {
    expect 0.0 <= box.x and box.x + box.width <= F64(width)
    expect 0.0 <= box.y and box.y + box.height <= F64(height)
    expect boxes.count(other => other.overlaps(box)) == 1
  }
}

test "on a small phone, the foot of the album can be scrolled clear of a crowded bar" {
  tab = open_with_crowded_bar(320, 568)
  tab.scroll_by(css("html"), 0.0, 100000.0)
  story = tab.bounding_box(css("#story-ashes"))
  expect story.y + story.height < tab.bounding_box(css(".answer")).y + 1.0
}
