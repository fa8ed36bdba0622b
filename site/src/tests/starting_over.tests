// What starting over keeps, and what it forgets.
import test_tabs { css }
import ../rules/plays { tuesday_night }
import ../rules/week { Week }
import ../steps { open_monday, open_save, open_week, play_week, press_parts, ring }

with test_tabs

test "starting over asks first" {
  tab = open_monday()
  press_parts(tab, [:drove])
  tab.click("Start over")
  tab.press("escape")
  expect tab.count(css(".retold")) == 1
  tab.click("Start over")
  tab.click("Start the week over")
  expect tab.count(css(".retold")) == 0 and tab.is_disabled("Start over")
}

test "starting over keeps the endings that you've found" {
  tab = open_save(`{"record":{"hour":{"morning":"friday"}},"endings":["cuckoos"]}`)
  tab.click("Start over")
  tab.click("Start the week over")
  play_week(tab, :as_it_was)
  expect tab.texts(css(".found")) == ["Just As It Was", "A Lovely Family"]
}

test "starting over forgets a refused offer" {
  tab = open_monday()
  press_parts(tab, [:drove])
  tab.click("Turn him away")
  tab.click("Start over")
  tab.click("Start the week over")
  tab.click("Go to bed")
  tab.click("Turn him away")
  tab.click("Think again")
  expect tab.texts(css(".tally")) == ["Felix needs 3 parts"]
}

test "starting over forgets every call" {
  tab = open_week(tuesday_night())
  ring(tab, :drove, :danced)
  tab.click("Go to bed")
  tab.click("Turn him away")
  ring(tab, :cooked, :took_boat)
  tab.click("Start over")
  tab.click("Start the week over")
  expect tab.screen() == open_week(Week()).screen()
}
