import ../rules/parts { misfit }

test "a telling names its holder once and nobody else, and leaves no blank" {
  reading = each(Reading.as_1963, :as_1968)
  for part in Part.all {
    for holder in Person.all {
      can_hold =
        holder == part.sibling or (holder.is_stranger and misfit(holder, part, reading) is none)
      if not can_hold { continue }
      text = telling(part, holder, reading)
      expect not text.contains("[")
      expect text.split_text(holder.called).list().size == 2
      expect Person.all.all(other => other == holder or not text.contains(other.called))
    }
  }
}

test "a part is retold with the stranger's own age, belongings and words" {
  expect telling(:drove, :ruth, :as_1963).starts_with("So Ruth drove, at 19, for two hundred miles")
  expect telling(:drove, :gus, :as_1963)
    .starts_with("So Gus drove, at 23, with his pocket watch on the")
  expect telling(:drove, :felix, :as_1963).ends_with("from the back with “No harm done.”")
}

// The words that follow "the", such as "shed" in "The End of the Shed".
fn things_in(text: Str) -> List<Text> {
  var plain = text.lower_ascii()
  for mark in [",", ".", "”"] { plain = plain.replace(mark, "") }
  words = plain.words().list()
  var things: List<Text> = []
  for at in 1..words.size {
    if words[at - 1] == "the" { things.push(words[at]) }
  }

  things
}

// What a story is about, going by its title and the names of its parts.
fn subjects(anecdote: Anecdote) -> List<Text> {
  things_in(anecdote.title) + anecdote.parts().flat_map(part => things_in(role(part)))
}

// Anyone may have the parts in another story, so a telling can't count on who did what there.
test "no telling harks back to what an earlier story is about" {
  for part in Part.all {
    earlier = Anecdote.all[..Int(part.anecdote)].flat_map(anecdote => subjects(anecdote))
    borrowed = things_in("{told(part)} {retold(part)}")
      .filter(thing => earlier.has(thing) and not subjects(part.anecdote).has(thing))
    expect borrowed == []
  }
}

// A stranger has their keepsake in later stories and on Sunday, and anyone may come in their coat.
test "no telling says that somebody else still has its holder's things" {
  for part in Part.all {
    for script in [told(part), retold(part)] {
      if not (script.contains("[keepsake]") or script.contains("coat")) { continue }
      expect not script.contains("still")
      for verb in ["has", "have", "keep", "keeps", "kept", "wears"] {
        for things in ["it", "them", "[his] coat", "[keepsake]"] {
          expect not script.contains(" {verb} {things}")
        }
      }
    }
  }
}
