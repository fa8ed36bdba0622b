// Weeks whose stories could easily contradict each other, read back from the page.
import test_tabs { BrowserTab, css }
import ../rules/parts { Part }
import ../rules/people { Person }
import ../rules/plays { play_giving }
import ../steps { open_week, seated }

with test_tabs

// Each morning's stranger gets the next list of parts, or is turned away.
fn open_reunion(given: [List<Part>]) -> BrowserTab { open_week(play_giving(given, :reunion)) }

test "when Felix lit the fuse, Danny doesn't walk out over the shed" {
  tab = open_reunion([[:lit_fuse, :drove, :signed_forms]])
  expect tab.texts(css("#part-walked_out .name")) == ["Danny"]
  expect tab.has_text(css("#part-lit_fuse"), "shed")
  expect not tab.has_text(css("#story-goose"), "shed")
}

test "a stranger who walked out comes with his coat and keepsake, which Mum hasn't got" {
  (name, keepsake, given) = each<(Text, Text, List<List<Part>>)>(
    ("Felix", "harmonica", [[:bowled, :found_comet, :walked_out]]),
    ("Gus", "watch", [[], [], [:bowled, :held_baby, :drove, :found_comet, :walked_out]]),
  )

  tab = open_reunion(given)
  guest = css("#guest-{name.lower_ascii()}")
  expect tab.has_text(guest, keepsake) and tab.texts(css("#part-walked_out .name")) == [name]
  if name == "Felix" {
    expect tab.has_text(guest, "black sheep") and tab.has_text(guest, "coat on")
  }

  expect not tab.has_text(css("#story-goose"), "Mum has")
}

test "the forgotten one isn't both without a seat and in one" {
  tab = open_reunion([[:not_picked, :found_comet, :shaved_dad]])
  guest = css("#guest-felix")
  expect tab.texts(css("#guest-felix h3")) == ["Felix, the forgotten one"]
  expect tab.has_text(guest, "at the cheese") and tab.has_text(guest, "Dad’s old chair")
  expect not tab.has_text(guest, "where to sit")
}

test "the last words don't put the burden at the end of the table, where Ruth and Kit are" {
  otto: List<Part> = [
    :baby, :carried_home, :left_behind, :ran_for_help, :not_woken, :walked_out, :kept_spoonful,
  ]
  tab = open_reunion([[:broke_window, :cooked, :signed_forms], [], [], [], otto])
  expect tab.texts(css(".chapter h2")) == ["Somebody Has to Be the One"]
  expect seated(tab) == [Person.ruth, :felix, :danny, :josie, :otto, :kit]
  expect tab.has_text(css(".last-words"), "only asked to be let in")
  expect not tab.has_text(css(".last-words"), "end of the table")
}
