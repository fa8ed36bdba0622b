import ../rules/parts { misfit }

test "a telling names its holder once and nobody else, and leaves no blank" {
  reading = each(Reading.as_1963, :as_1968)
  for part in Part.all {
    for holder in Person.all {
      can_hold =
        holder == part.sibling or (holder.is_stranger and misfit(holder, part, reading) is none)
      if not can_hold { continue }
      text = telling(part, holder, reading)
      expect not text.contains("[")
      expect text.split_text(holder.called).list().size == 2
      expect Person.all.all(other => other == holder or not text.contains(other.called))
    }
  }
}

test "a part is retold with the stranger's own age, belongings and words" {
  expect telling(:drove, :ruth, :as_1963).starts_with("So Ruth drove, at 19, for two hundred miles")
  expect telling(:drove, :gus, :as_1963)
    .starts_with("So Gus drove, at 23, with his pocket watch on the")
  expect telling(:drove, :felix, :as_1963).ends_with("from the back with “No harm done.”")
}
