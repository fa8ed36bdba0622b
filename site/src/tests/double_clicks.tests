// A double click does what one click would, whatever its second half lands on.
import test_tabs { BrowserTab, css, open_tab, role, wait }
import ../rules/calendar { Hour }
import ../rules/plays { play_to, tuesday_night }
import ../steps { open_monday, open_week, press_parts, slot_name }

with test_tabs

test "a double click gives a part once" {
  tab = open_monday()
  tab.double_click("Give to Felix: the one who drove")
  expect tab.texts(css(".tally")) == ["Felix needs 2 more"]
}

test "a double click reads the year once, even after single clicks in the same spot" {
  set_time_limit(120s)
  (width, height) = each((1280, 800), (1280, 720), (1100, 700), (540, 720))
  tab = open_monday()
  tab.resize(width, height)
  for year in [1968, 1963] {
    tab.click("Read it as {year}")
    wait(1s)
  }

  tab.double_click("Read it as 1968")
  expect tab.texts(css("cite")) == ["— Felix, born 1968"]
}

test "a double click opens the choices, and neither picks one nor cancels" {
  (width, height) = each((360, 640), (1280, 800))
  tab = open_week(tuesday_night())
  tab.resize(width, height)
  tab.double_click("Ask for it back: the one who drove")
  for button in [css("dialog header button"), css("li:first-child .choice")] {
    tab.fire_event(button, "click", detail: "2")
  }

  expect tab.is_visible("Ring Felix") and tab.count(css(".call")) == 0
  tab.click("Cancel")
  tab.fire_event("Ask for it back: the one who drove", "click", detail: "2")
  expect not tab.is_visible("Ring Felix")
}

test "a double click on Go to bed doesn't answer the next stranger" {
  tab = open_tab("/")
  tab.double_click("Go to bed")
  expect tab.is_visible("Monday morning")
}

// Opens Monday morning on a small phone, whose height puts Turn away in the same spot as the
// night's Go to bed.
fn open_with_buttons_stacked() -> BrowserTab {
  tab = open_monday()
  tab.resize(320, 740)
  answer = tab.bounding_box("Turn him away")
  tab.click("Turn him away")
  bed = tab.bounding_box("Go to bed")
  tab.resize(320, 740 + (bed.y - answer.y).to_int_clamped(-400, 400))
  tab.click("Think again")
  expect tab.bounding_box("Turn him away").overlaps(bed)
  tab
}

test "a double click on an answer doesn't sleep on it" {
  tab = open_with_buttons_stacked()
  tab.double_click("Turn him away")
  expect tab.is_visible("Monday night")
}

test "a double click on Go to bed doesn't answer the next stranger on a small phone" {
  tab = open_with_buttons_stacked()
  tab.click("Turn him away")
  tab.double_click("Go to bed")
  expect tab.is_visible("Tuesday morning")
}

// Stet itself drops a second press for half a second, which is all that the tests above can see. A
// person's double click may be slower. A click's `detail` is its count.
test "even a slow double click's second half doesn't count as Go to bed" {
  tab = open_monday()
  tab.click("Turn him away")
  tab.fire_event("Go to bed", "click", detail: "2")
  expect tab.is_visible("Monday night")
  tab.fire_event("Go to bed", "click", detail: "1")
  expect tab.is_visible("Tuesday morning")
}

// On a short phone, Turn away comes up under Think again. A click's `detail` is its count.
test "a slow double click on Think again doesn't throw away the offer" {
  tab = open_monday()
  tab.resize(360, 665)
  press_parts(tab, [:drove, :cooked, :bowled])
  tab.click("Welcome Felix")
  first = tab.bounding_box("Think again")
  tab.click("Think again")
  expect tab.bounding_box("Turn him away").overlaps(first)
  tab.fire_event("Turn him away", "click", detail: "2")
  expect tab.count(css(".retold")) == 3
}

// Whatever was under the first click, the player never chose this button.
test "the second half of a double click changes nothing, whichever button it lands on" {
  set_time_limit(120s)
  shown = each(Hour.prologue, :morning(:monday), :evening(:monday), :reunion)
  tab = open_week(play_to(:much_the_same, until: shown))
  saved = tab.stored(:local, slot_name)
  buttons = css("main :is(.mantel, .sheaf, .answer) button")
  labels = tab.texts(buttons).filter(label => tab.count(role(:button, label)) == 1)
  gifts = tab.texts(css(".passage:has(.gift) .role")).map(it => css("button[aria-label$=': {it}']"))
  expect labels.size + gifts.size == tab.count(buttons) and not labels.is_empty()
  for button in labels + gifts {
    tab.fire_event(button, "click", detail: "2")
    expect tab.stored(:local, slot_name) == saved
  }
}

test "Go to bed works from the keyboard, whose presses have no count" {
  tab = open_tab("/")
  tab.press_in("Go to bed", "enter")
  expect tab.is_visible("Monday morning")
}
