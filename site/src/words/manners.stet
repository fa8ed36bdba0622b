// What the family calls each streak, and the sort of person that it makes.
import ../rules/character { Character }
import ../rules/parts { Streak }
import ./voice { fit }

pub table streak_name(streak: Streak) -> Str {
  :dutiful    => "duty"
  :blamed     => "blame"
  :overlooked => "neglect"
  :babied     => "coddling"
  :daring     => "daring"
  :tender     => "kindness"
  :funny      => "mischief"
  :curious    => "curiosity"
}

pub table epithet(manner: Streak) -> Str {
  :dutiful    => "the responsible one"
  :blamed     => "the black sheep"
  :overlooked => "the forgotten one"
  :babied     => "the pet"
  :daring     => "the daredevil"
  :tender     => "the soft heart"
  :funny      => "the clown"
  :curious    => "the boffin"
}

table nature(manner: Streak) -> Str {
  :dutiful    => "[name] arrives early, knows where the stopcock is, and has been tired for as long as anyone can remember."
  :blamed     => "[name] sits near doors, and hears an accusation in “Pass the salt.”"
  :overlooked => "[name] begins sentences in case a gap should come, and is often handed [his] own birthday card to sign."
  :babied     => "[name] has never been allowed to find out what [he] can do, and suspects that it’s nothing."
  :daring     => "[name] regards a sign saying Keep Out as a kind of invitation, and is usually right."
  :tender     => "[name] notices who has gone quiet, and goes and sits by them."
  :funny      => "[name] can’t be taken anywhere, and is asked everywhere."
  :curious    => "[name] wants to know how it works, and will have it back together by tomorrow."
}

table undertone(streak: Streak) -> Str {
  :dutiful    => "Some part of [him] is always counting heads."
  :blamed     => "[He] still flinches when something breaks."
  :overlooked => "[He] is always a little surprised to be asked."
  :babied     => "[He] does expect to be met at the station."
  :daring     => "Now and then [he] looks at a high wall in a thoughtful way."
  :tender     => "Animals go straight to [him]."
  :funny      => "Catch [his] eye at a funeral and you’re lost."
  :curious    => "[He] reads the backs of things."
}

table faintness(parts_left: Int) -> Str {
  1     => " We have just the one story about [him], and tell it carefully."
  2..=3 => " Lately it takes me a moment to think of [his] name."
  4..=5 => " I feel that I used to know [him] better."
  else  => ""
}

pub fn sketch(character: Character) -> Text {
  var script: Text = nature(character.manner())
  if character.undertone is some(part) { script.add(" {undertone(part.streak)}") }
  if not character.person.is_stranger { script.add(faintness(character.parts.size)) }
  fit(script, character.person)
}
