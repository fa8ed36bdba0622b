// Steps that the page's tests share.
import json
import test_tabs { BrowserTab, css, open_blank_tab, open_tab }
import ./rules/calendar { Day, Hour }
import ./rules/ending { Ending }
import ./rules/parts { Part }
import ./rules/people { Person }
import ./rules/plays { gifts, hours }
import ./rules/record { record_of }
import ./rules/week { Week }
import ./words/anecdotes { role }

pub const slot_name = "room-in-the-photograph"

// Opens the page in a browser that has this text saved.
pub fn open_save(text: Str) -> BrowserTab {
  tab = open_blank_tab()
  tab.store(:local, slot_name, text)
  tab.visit("/")
  tab
}

fn save_of(week: Week) -> Text { `{"record":` + json.encode(record_of(week)) + "}" }

pub fn open_week(week: Week) -> BrowserTab { open_save(save_of(week)) }

// Saves a week as another tab would while this one is frozen, so this one doesn't hear of it.
pub fn save_unheard(tab: BrowserTab, week: Week) {
  tab.store(:local, slot_name, save_of(week), is_heard: false)
}

pub fn open_monday() -> BrowserTab {
  tab = open_tab("/")
  tab.click("Go to bed")
  tab
}

// Presses each part's button in the album, which gives the part or takes it back.
pub fn press_parts(tab: BrowserTab, parts: [Part]) {
  for part in parts { tab.click(css("#part-{part.name} button")) }
}

// The bar's buttons, whose labels change with the stranger.
pub const turn_away_button = ".answer-buttons button:first-child"
pub const welcome_button = ".answer-buttons .primary"

pub fn turn_away(tab: BrowserTab) { tab.click(css(turn_away_button)) }

pub fn welcome(tab: BrowserTab, parts: [Part]) {
  press_parts(tab, parts)
  tab.click(css(welcome_button))
}

// Goes to bed, and welcomes the next morning's stranger.
pub fn welcome_next(tab: BrowserTab, parts: [Part]) {
  tab.click("Go to bed")
  welcome(tab, parts)
}

// Reads the hour from the diary's dateline, or the reunion's.
fn hour_shown(tab: BrowserTab) -> Hour {
  dateline = tab.texts(css(".diary .eyebrow, .chapter .eyebrow")).join("")
  shown = hours.first_where(hour => match hour {
    :prologue => dateline == "Sunday night, 2003"
    :morning(day) => dateline == "{day.called} morning"
    :evening(day) => dateline == "{day.called} night"
    :reunion => dateline == "Sunday · The last chapter"
  })

  shown else panic("the page says what hour it is")
}

// Turns away each morning's stranger and goes to bed each night, until this hour.
pub fn pass_until(tab: BrowserTab, until: Hour) {
  (some(from), some(to)) =
    (hours.find(hour_shown(tab)), hours.find(until)) else panic("every hour is listed")
  for hour in hours[from..to] {
    if hour is :morning(_) { turn_away(tab) } else { tab.click("Go to bed") }
  }

  expect hour_shown(tab) == until
}

// Plays from the first screen to the reunion.
pub fn play_week(tab: BrowserTab, ending: Ending) {
  tab.click("Go to bed")
  for day in Day.all {
    parts = gifts(ending, day)
    if parts.is_empty() { turn_away(tab) } else { welcome(tab, parts) }
    tab.click("Go to bed")
  }
}

// Ruth has only the boat left, on Wednesday night.
pub fn open_with_ruth_fading() -> BrowserTab {
  tab = open_monday()
  welcome(tab, [:broke_window, :left_gate, :lit_fuse])
  pass_until(tab, :evening(:tuesday))
  welcome_next(tab, Part.all.filter(part => part.sibling == :ruth and part != :took_boat))
  tab
}

pub fn ask_for(tab: BrowserTab, part: Part) { tab.click("Ask for it back: {role(part)}") }

// Asks for a part back, and chooses what to give for it.
pub fn ring(tab: BrowserTab, part: Part, exchange: Part?) {
  ask_for(tab, part)
  tab.click(css(".choice .what", text: exchange.map(it => role(it)) else "Nothing in exchange"))
}

// How solid someone is in the photograph.
pub fn opacity(tab: BrowserTab, name: Str) -> Text? {
  tab.attribute(css(".sitter[data-person={name}]"), "opacity")
}

// The parts that the album says someone holds.
pub fn parts_shown(tab: BrowserTab, name: Str) -> List<Part> {
  holders = tab.texts(css(".telling .name"))
  Part.all.filter(part => holders[Int(part)] == name)
}

// The diary has Felix's note, with this year of birth.
pub fn note_says(tab: BrowserTab, year: Int) -> Bool {
  tab.texts(css(".diary cite")) == ["— Felix, born {year}"]
}

pub fn call_news_shown(tab: BrowserTab) -> List<Text> { tab.texts(css(".call li")) }

// The children at the reunion's table, from left to right.
pub fn seated(tab: BrowserTab) -> List<Person> {
  places = Person.all.filter_map(person => {
    seat = css(".party > g:has([data-person={person.name}])")
    if tab.count(seat) == 0 { return none }
    transform = tab.attribute(seat, "transform") else ""
    (try transform["translate(".size..].cut(' ').0.to_int(), person)
  })

  places.sorted_by(place => place.0).map(place => place.1)
}

// The element is within a window of this height, and under neither of the pinned bars.
pub fn expect_in_plain_view(tab: BrowserTab, selector: Str, height: Int) {
  box = tab.bounding_box(css(selector))
  expect -1.0 < box.y and box.y + box.height < F64(height + 1)
  expect not tab.bounding_boxes(css(".answer, .thumb-index")).any(bar => bar.overlaps(box))
}

pub fn expect_reload_changes_nothing(tab: BrowserTab) {
  shown = tab.screen()
  tab.reload()
  expect tab.screen() == shown
}
