import test_tabs { becomes_true, css, open_tab }
import ./steps { open_monday, play_week, press_parts }

test "the photograph shows the four real siblings" with test_tabs {
  tab = open_tab("/")
  expect tab.attribute(css(".portrait"), "aria-label")
    == "The photograph: Mum, Dad, Ruth, Danny, Josie, Kit"
  expect tab.count(css(".sitter")) == 4
}

test "the album tells a dozen anecdotes as they happened" with test_tabs {
  tab = open_tab("/")
  expect tab.count(css(".story")) == 12
  expect tab.texts(css("#story-seaside .role"))
    == ["the one who drove", "the one who sang", "the one who was left behind"]
  expect tab.texts(css("#story-seaside .name")) == ["Ruth", "Kit", "Josie"]
  expect tab.texts(css("#story-seaside .ages")) == ["ages 17–30", "ages 5–12", "ages 7–15"]
  expect tab.texts(css("#story-seaside .streak")) == ["duty", "mischief", "neglect"]
  expect tab.texts(css("#story-seaside .burden")) == ["duty", "neglect"]
}

test "the help opens and closes" with test_tabs {
  tab = open_tab("/")
  tab.click("How it works")
  expect tab.texts(css(".help li")).first() == "duty the responsible one"
  tab.click("Close")
  expect tab.count(css(".help")) == 0
}

test "a morning and the reunion both fit a phone" with test_tabs {
  set_time_limit(120s)
  tab = open_monday()
  tab.resize(360, 740)
  press_parts(tab, [:drove])
  expect not tab.overflows_horizontally(css("html"))
  expect not tab.overflows_horizontally(css(".answer"))
  tab.click("Start over")
  tab.click("Start the week over")
  play_week(tab, :much_the_same)
  expect not tab.overflows_horizontally(css("html"))
}

test "random clicks never break the page" with test_tabs {
  set_time_limit(120s)
  tab = open_monday()
  tab.run_random_steps(120)
}

test "a sibling's pose in the photograph follows their manner" with test_tabs {
  tab = open_monday()

  // Her right hand goes from her hip to above her head.
  hand = css(".sitter[data-person=ruth] > g > .arm circle")
  expect tab.attribute(hand, "cy") == "-81"
  press_parts(tab, [:drove, :cooked])
  expect tab.attribute(hand, "cy") == "-170"
}

test "choosing a year scrolls to its story, just below the tabs" with test_tabs {
  tab = open_tab("/")
  tab.click("1986, The Comet")
  expect becomes_true(2s, () => 50.0 < tab.bounding_box(css("#story-comet")).y < 100.0)
}
