import test_tabs { css }
import ../model { held_by, with_all_offered }
import ../rules/plays { felix_three, play_at_random, play_crowded }
import ../steps { open_monday, open_week, pass_until, press_parts, turn_away }

with test_tabs

test "the two answers name each morning's stranger" {
  tab = open_monday()
  for answers in [
    "Turn him away, Welcome Felix", "Turn her away, Welcome Nell", "Turn him away, Welcome Gus",
    "Turn her away, Welcome Iris", "Turn him away, Welcome Otto", "Turn her away, Welcome Vera",
  ] {
    expect tab.texts(css(".answer button")).join(", ") == answers
    turn_away(tab)
    tab.click("Go to bed")
  }
}

test "a stranger can be welcomed only with enough parts" {
  tab = open_monday()
  expect tab.texts(css(".tally")) == ["Felix needs 3 parts"]
  press_parts(tab, [:drove, :cooked])
  expect tab.texts(css(".tally")) == ["Felix needs 1 more"] and tab.is_disabled("Welcome Felix")
  expect tab.count(css(".slots i")) == 3 and tab.count(css(".slots .filled")) == 2
  press_parts(tab, [:lit_fuse, :left_gate])
  expect tab.texts(css(".tally")) == ["Felix has 4 parts"]
  tab.click("Welcome Felix")
  expect tab.is_visible("There has always been Felix") and tab.count(css(".gift")) == 0
}

const five_for_iris: List<Part> = [:broke_window, :said_word, :left_gate, :lit_fuse, :crossed_ice]

test "the bar says all morning that too few stories have room" {
  tab = open_week(play_crowded())
  sentence = "Iris needs 6 parts, but only 5 stories have room for her"
  expect tab.count(css(".gift")) == 11
  expect tab.texts(css(".story:has(.gift) .eyebrow")) == ["1971", "1973", "1978", "1981", "1984"]
  expect tab.texts(css(".tally")) == [sentence] and tab.count(css(".hint")) == 0
  press_parts(tab, five_for_iris)
  expect tab.texts(css(".tally")) == [sentence] and tab.is_disabled("Welcome Iris")
  expect tab.texts(css(".news li")).has("Danny is still the black sheep, with 3 parts left.")
  press_parts(tab, five_for_iris)
  expect tab.texts(css(".tally")) == [sentence] and tab.count(css(".hint, .news")) == 0
}

test "the bar counts as usual when just enough stories have room" {
  tab = open_week(play_crowded(welcomed: [:monday, :tuesday]))
  expect tab.count(css(".story:has(.gift)")) == 6
  expect tab.texts(css(".tally")) == ["Iris needs 6 parts"] and tab.count(css(".hint")) == 1
  press_parts(tab, five_for_iris)
  expect tab.texts(css(".tally")) == ["Iris needs 1 more"]
  press_parts(tab, [:danced])
  tab.click("Welcome Iris")
  expect tab.is_visible("There has always been Iris")
}

test "the bar words one story, no story and a brother" {
  (seed, day, sentence) = each(
    (3, Day.saturday, "Vera needs 8 parts, but only 1 story has room for her"),
    (38, Day.saturday, "Vera needs 8 parts, but no story has room for her"),
    (10, Day.friday, "Otto needs 7 parts, but only 4 stories have room for him"),
  )

  expect open_week(play_at_random(u32(seed), :morning(day))).texts(css(".tally")) == [sentence]
}

test "in a random week, the bar asks for parts only if they can be found" {
  set_time_limit(120s)
  seed = each(0..36)
  day = Day.all[seed % 6]
  week = play_at_random(u32(seed), :morning(day))
  (name, share) = (day.stranger.called, held_by(week, day.stranger).size)
  most = held_by(with_all_offered(week), day.stranger).size
  stories = match most {
    0 => "no story has"
    1 => "only 1 story has"
    else => "only {most} stories have"
  }

  him = if day.stranger.kin == :brother { "him" } else { "her" }
  expected = if most < day.asks {
    "{name} needs {day.asks} parts, but {stories} room for {him}"
  } else if share >= day.asks {
    "{name} has {share} parts"
  } else {
    "{name} needs {day.asks - share} {if share == 0 { "parts" } else { "more" }}"
  }

  tab = open_week(week)
  expect tab.texts(css(".tally")) == [expected]
  expect tab.count(css(".hint")) == Int(share == 0 and most >= day.asks)
  expect tab.count(css(".news")) == Int(share > 0)
}

test "the bar says what the gifts will make of everyone" {
  tab = open_monday()
  press_parts(tab, felix_three)
  expect tab.texts(css(".news li")) == [
    "Ruth becomes the daredevil, with 7 parts left.",
    "Danny is still the black sheep, with 8 parts left.",
    "Felix becomes the responsible one.",
  ]
}

test "the bar has a filled slot for each part, even beyond those that were asked for" {
  tab = open_monday()
  press_parts(tab, [:bowled, :climbed_tower, :drove, :lit_fuse, :cooked])
  expect tab.count(css(".slots i")) == 5 and tab.count(css(".slots .filled")) == 5
  expect tab.texts(css(".news li")) == [
    "Ruth is still the responsible one, with 5 parts left.",
    "Danny is still the black sheep, with 8 parts left.",
    "Felix becomes the responsible one.",
  ]
}

test "a part that can't be given says why" {
  tab = open_monday()
  press_parts(tab, [:bowled, :drove, :cooked])
  expect tab.texts(css("#part-baby .excuse")) == ["Felix was 10, too old"]
  expect tab.texts(css("#part-broke_window .excuse")) == ["Felix is already in this story"]
  tab.click("Welcome Felix")
  tab.click("Go to bed")
  expect tab.texts(css("#part-drove .excuse")) == ["Felix won’t give it up"]
  expect tab.texts(css("#part-not_picked .excuse")) == ["Nell wasn’t born yet"]
  expect tab.texts(css("#part-said_word .excuse")) == ["Nell was only a baby"]
  expect tab.texts(css("#part-left_gate .excuse")) == ["Nell was 5, too young"]
  pass_until(tab, :morning(:thursday))
  expect tab.texts(css("#part-walked_out .excuse")) == ["Iris died in 1989"]
}

test "turning a stranger away halfway through leaves no trace of them" {
  tab = open_monday()
  press_parts(tab, [:drove, :cooked])
  expect tab.count(css(".retold")) == 2 and tab.count(css(".sitter")) == 5
  tab.click("Turn him away")
  expect tab.is_visible("There never was any Felix")
  expect tab.count(css(".retold")) == 0 and tab.count(css(".sitter")) == 4
}
