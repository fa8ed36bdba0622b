// Steps that the page's tests share.
import json
import test_tabs { BrowserTab, css, open_blank_tab, open_tab }
import ./rules/ending { Ending }
import ./rules/parts { Part }
import ./rules/people { Person }
import ./rules/plays { gifts }
import ./rules/record { record_of }
import ./rules/week { Day, Week }
import ./words/anecdotes { role }

pub const slot_name = "room-in-the-photograph"

// Opens the page in a browser that has this text saved.
pub fn open_save(text: Str) -> BrowserTab {
  tab = open_blank_tab()
  tab.store(:local, slot_name, text)
  tab.visit("/")
  tab
}

fn save_of(week: Week) -> Text { `{"record":` + json.encode(record_of(week)) + "}" }

pub fn open_week(week: Week) -> BrowserTab { open_save(save_of(week)) }

// Saves a week as another tab would while this one is frozen, so this one doesn't hear of it.
pub fn save_unheard(tab: BrowserTab, week: Week) {
  tab.store(:local, slot_name, save_of(week), is_heard: false)
}

pub fn open_monday() -> BrowserTab {
  tab = open_tab("/")
  tab.click("Go to bed")
  tab
}

// Presses each part's button in the album, which gives the part or takes it back.
pub fn press_parts(tab: BrowserTab, parts: [Part]) {
  for part in parts { tab.click(css("#part-{part.name} button")) }
}

pub fn turn_away(tab: BrowserTab, days: Int) {
  for _ in 0..days {
    tab.click(css(".choices button:first-child"))
    tab.click("Go to bed")
  }
}

// Goes to bed, and turns away this many strangers, which ends on the night of the last.
pub fn pass_days(tab: BrowserTab, days: Int) {
  tab.click("Go to bed")
  turn_away(tab, days - 1)
  tab.click(css(".choices button:first-child"))
}

pub fn welcome(tab: BrowserTab, parts: [Part]) {
  press_parts(tab, parts)
  tab.click(css(".choices .primary"))
}

pub fn ask_for(tab: BrowserTab, part: Part) { tab.click("Ask for it back: {role(part)}") }

// Asks for a part back, and chooses what to give for it.
pub fn ring(tab: BrowserTab, part: Part, exchange: Part?) {
  ask_for(tab, part)
  tab.click(css(".choice .what", text: exchange.map(it => role(it)) else "Nothing in exchange"))
}

// How solid someone is in the photograph.
pub fn opacity(tab: BrowserTab, name: Str) -> Text? {
  tab.attribute(css(".sitter[data-person={name}]"), "opacity")
}

// The element is within a window of this height, and under neither of the pinned bars.
pub fn expect_in_plain_view(tab: BrowserTab, selector: Str, height: Int) {
  box = tab.bounding_box(css(selector))
  expect -1.0 < box.y and box.y + box.height < F64(height + 1)
  expect not tab.bounding_boxes(css(".answer, .thumb-index")).any(bar => bar.overlaps(box))
}

pub fn expect_reload_changes_nothing(tab: BrowserTab) {
  shown = tab.screen()
  tab.reload()
  expect tab.screen() == shown
}

// The children at the reunion's table, from left to right.
pub fn seated(tab: BrowserTab) -> List<Person> {
  places = Person.all.filter_map(person => {
    seat = css(".party > g:has([data-person={person.name}])")
    if tab.count(seat) == 0 { return none }
    transform = tab.attribute(seat, "transform") else ""
    (try transform["translate(".size..].cut(' ').0.to_int(), person)
  })

  places.sorted_by(place => place.0).map(place => place.1)
}

// Plays from the first screen to the reunion.
pub fn play_week(tab: BrowserTab, ending: Ending) {
  tab.click("Go to bed")
  for day in Day.all {
    if gifts(ending, day).is_empty() {
      turn_away(tab, 1)
      continue
    }

    press_parts(tab, gifts(ending, day))
    tab.click("Welcome {day.stranger.called}")
    tab.click("Go to bed")
  }
}
