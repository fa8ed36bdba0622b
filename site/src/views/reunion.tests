import test_tabs { css, open_tab }
import ../steps { play_week }

with test_tabs

test "with every stranger turned away, the four come as they always were" {
  tab = open_tab("/")
  play_week(tab, :as_it_was)
  expect tab.texts(css(".chapter h2")) == ["Just As It Was"]
  expect tab.texts(css(".because")) == [
    "duty in 4 of 9 parts",
    "blame in 4 of 9 parts",
    "neglect in 4 of 9 parts",
    "coddling in 4 of 9 parts",
  ]
  expect tab.has_text(css("#guest-danny"), "He stood well away from the greenhouse")
  expect tab.has_text(css(".echoes"), "harmonica") and tab.count(css(".absence")) == 0
}

test "each guest's manner and conduct follow from the parts they now hold" {
  tab = open_tab("/")
  play_week(tab, :room_for_all)
  expect tab.texts(css(".guest h3")) == [
    "Ruth, the daredevil", "Danny, the soft heart", "Josie, the soft heart", "Kit, the clown",
    "Felix, the clown", "Nell, the boffin",
  ]
  expect tab.texts(css("#guest-josie .because")) == ["kindness in 2 of 4 parts"]
  expect tab.has_text(css("#guest-danny"), "He rescued eleven wasps")
  expect tab.has_text(css("#guest-danny"), "And yet he stood well away from the greenhouse")
  expect tab.has_text(css("#guest-kit"), "You could see the lanterns through him")
  expect tab.attribute(css(".diner[data-person=kit]"), "opacity") == "46%"
  expect tab.attribute(css(".diner[data-person=ruth]"), "data-manner") == "daring"
  expect not tab.has_text(css(".echoes"), "harmonica")
  expect tab.count(css(".party .you")) == 1 and tab.has_text(css(".last-words"), "There was room.")
}

test "a sibling who has vanished leaves an empty chair" {
  tab = open_tab("/")
  play_week(tab, :spare_chair)
  expect tab.attribute(css(".party"), "aria-label")
    == "At the table: Mum, Danny, Josie, Kit and Gus"
  expect tab.count(css(".diner")) == 4 and tab.count(css(".empty-chair")) == 1
  expect tab.count(css("#guest-ruth")) == 0
    and tab.has_text(css(".absence"), "a list on the fridge")
}

test "the strangers can take the whole family's place" {
  tab = open_tab("/")
  play_week(tab, :cuckoos)
  expect tab.texts(css(".guest .name")) == ["Felix", "Nell", "Gus", "Iris", "Otto", "Vera"]
  expect tab.count(css(".empty-chair")) == 4 and tab.count(css(".echoes")) == 0
  expect tab.count(css(".retold")) == 36 and tab.count(css(".party .you")) == 0
}
