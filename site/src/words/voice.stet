// Fits a piece of writing to a person. A script marks its blanks with brackets, as in "[name]".
import ../rules/people { Person }

// What a stranger brings to every story that they enter.
data Signature { keepsake: Text, saying: Text, habit: Text }

fn signature(keepsake: Str, saying: Str, habit: Str) -> Signature? {
  Signature { keepsake, saying, habit }
}

table signature_of(person: Person) -> Signature? {
  :felix => signature("his harmonica", "No harm done", "whistling through his teeth")
  :nell  => signature("her tin of buttons", "Well, I’m here now", "humming on one note")
  :gus   => signature("his pocket watch", "All in good time", "sucking a peppermint")
  :iris  => signature("her red scarf", "We’ll laugh about this", "smiling at something far off")
  :otto  => signature("his bicycle lamp", "That was always likely", "counting under his breath")
  :vera  => signature("her spare door key", "You know how I am", "biting her thumb the way I do")
  else   => none
}

pub fn fit(script: Str, person: Person) -> Text {
  (he, him, his, capital_he) = match person.kin {
    :brother => ("he", "him", "his", "He")
    :sister => ("she", "her", "her", "She")
  }

  text = script
    .replace("[name]", person.called)
    .replace("[he]", he)
    .replace("[him]", him)
    .replace("[his]", his)
    .replace("[He]", capital_he)
  own = signature_of(person) else return text
  text
    .replace("[keepsake]", own.keepsake)
    .replace("[saying]", own.saying)
    .replace("[habit]", own.habit)
}

// Writes a list as "Ruth, Danny and Kit".
pub fn listed(items: [Text]) -> Text {
  last = items.last() else return ""
  if items.size == 1 { last } else { "{items[..items.size - 1].join(", ")} and {last}" }
}

pub fn names(people: [Person]) -> Text { listed(people.map(person => "{person.called}")) }
