import test_tabs { css, open_tab }
import ../model { born_in, expect_drawn, held_by, manner_of, solidity }
import ../rules/calendar { Day }
import ../rules/ending { Ending }
import ../rules/people { Person, siblings }
import ../rules/plays { play_at_random, play_leaving, play_to, play_welcoming }
import ../rules/week { Week }
import ../steps { open_monday, open_week, pass_until, play_week, seated, welcome }
import ../words/manners { streak_name }
import ../words/voice { names }

with test_tabs

test "with every stranger turned away, the four come as they always were" {
  tab = open_tab("/")
  play_week(tab, :as_it_was)
  expect tab.texts(css(".chapter h2")) == ["Just As It Was"]
  expect tab.texts(css(".because")) == [
    "duty in 4 of 9 parts",
    "blame in 4 of 9 parts",
    "neglect in 4 of 9 parts",
    "coddling in 4 of 9 parts",
  ]
  expect tab.has_text(css("#guest-danny"), "He stood well away from the greenhouse")
  expect tab.has_text(css(".echoes"), "harmonica") and tab.count(css(".absence")) == 0
}

test "each guest's manner and conduct follow from the parts they now hold" {
  tab = open_tab("/")
  play_week(tab, :room_for_all)
  expect tab.texts(css(".guest h3")) == [
    "Ruth, the daredevil", "Danny, the soft heart", "Josie, the soft heart", "Kit, the clown",
    "Felix, the clown", "Nell, the boffin",
  ]
  expect tab.texts(css("#guest-josie .because")) == ["kindness in 2 of 4 parts"]
  expect tab.has_text(css("#guest-danny"), "He rescued eleven wasps")
  expect tab.has_text(css("#guest-danny"), "And yet he stood well away from the greenhouse")
  expect tab.has_text(css("#guest-kit"), "You could see the lanterns through him")
  expect tab.attribute(css(".diner[data-person=kit]"), "opacity") == "46%"
  expect tab.attribute(css(".diner[data-person=ruth]"), "data-manner") == "daring"
  expect not tab.has_text(css(".echoes"), "harmonica")
  expect tab.count(css(".party .you")) == 1 and tab.has_text(css(".last-words"), "There was room.")
}

test "a second scene that also comes from a burden is no contrast to the first" {
  tab = open_monday()
  welcome(tab, [:broke_window, :cooked, :signed_forms])
  pass_until(tab, :reunion)
  guest = css("#guest-felix")
  expect tab.texts(css("#guest-felix h3")) == ["Felix, the responsible one"]
  expect tab.texts(css("#guest-felix .because")) == ["duty in 2 of 3 parts"]
  expect tab.has_text(guest, "Besides that, he stood well away from the greenhouse")
  expect not tab.has_text(guest, "And yet")
}

test "a sibling who has vanished leaves an empty chair" {
  tab = open_tab("/")
  play_week(tab, :spare_chair)
  expect tab.attribute(css(".party"), "aria-label")
    == "At the table: Mum, Danny, Josie, Kit and Gus"
  expect tab.count(css(".diner")) == 4 and tab.count(css(".empty-chair")) == 1
  expect tab.count(css("#guest-ruth")) == 0
    and tab.has_text(css(".absence"), "a list on the fridge")
}

test "the strangers can take the whole family's place" {
  tab = open_tab("/")
  play_week(tab, :cuckoos)
  expect tab.texts(css(".guest .name")) == ["Felix", "Nell", "Gus", "Iris", "Otto", "Vera"]
  expect tab.count(css(".empty-chair")) == 4 and tab.count(css(".echoes")) == 0
  expect tab.count(css(".retold")) == 36 and tab.count(css(".party .you")) == 0
}

// Reads the whole last chapter back, and compares it with who holds what.
fn expect_reunion(week: Week) {
  tab = open_week(week)
  guests = Person.all.filter(person => not held_by(week, person).is_empty())
  lost = siblings.filter(sibling => not guests.has(sibling))
  refused = Person.all.filter(person => person.is_stranger and not guests.has(person))

  expect tab.texts(css(".chapter h2")) == ["{ending_title(ending_of(week.cast))}"]
  expect tab.texts(css(".last-words")) == ["{last_words(ending_of(week.cast))}"]
  expect tab.texts(css(".guest h3"))
    == guests.map(person => "{person.called}, {epithet(manner_of(week, person))}")
  expect tab.texts(css(".conduct")) == family(week.cast).map(guest => conduct(guest))
  expect tab.attribute(css(".party"), "aria-label") == "At the table: Mum, {names(guests)}"
  expect tab.count(css(".diner")) == guests.size
  for person in guests {
    manner = manner_of(week, person)
    parts = held_by(week, person)
    share = parts.size.with_noun("part", "parts")
    expect tab.texts(css("#guest-{person.name} .because"))
      == ["{streak_name(manner)} in {parts.count(part => part.streak == manner)} of {share}"]
    for drawing in [".diner[data-person={person.name}]", "#guest-{person.name} .cameo > g"] {
      expect_drawn(tab, drawing, person, manner, solidity(week, person))
    }
  }

  expect seated(tab) == (guests + lost).sorted_by(person => born_in(week, person))
  expect tab.count(css(".empty-chair")) == lost.size
  expect lost.all(sibling => tab.count(css(".empty-chair[data-person={sibling.name}]")) == 1)
  expect tab.texts(css(".absence")) == lost.map(sibling => "{trace_of(sibling)}")
  expect tab.texts(css(".echoes")).join("") == refused.map(it => "{trace_of(it)}").join(" ")
}

test "a sibling comes to the reunion with any number of parts but none" {
  set_time_limit(120s)
  expect_reunion(play_leaving(each(Person.ruth, :danny, :josie, :kit), each(0..=9)))
}

test "a stranger comes to the reunion with just the parts they asked for" {
  expect_reunion(play_welcoming(Day.all[each(0..Day.all.size)]))
}

test "each ending's reunion shows whoever holds a part" {
  expect_reunion(play_to(Ending.all[each(0..Ending.all.size)]))
}

test "a random week's reunion shows whoever holds a part" {
  set_time_limit(120s)
  expect_reunion(play_at_random(u32(each(0..20)), :reunion))
}

test "the reunion follows a random week's calls" {
  set_time_limit(120s)
  expect_reunion(play_at_random(u32(each(0..8)), :reunion, calls: true))
}

test "the reunion seats the Felix of 1968, in a random week" {
  set_time_limit(120s)
  expect_reunion(play_at_random(u32(each(0..4)), :reunion, calls: true, reading: :as_1968))
}
