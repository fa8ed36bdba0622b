// What the family calls each streak, and the sort of person that it makes.
import ../rules/parts { Streak }

pub table streak_name(streak: Streak) -> Str {
  :dutiful    => "duty"
  :blamed     => "blame"
  :overlooked => "neglect"
  :babied     => "coddling"
  :daring     => "daring"
  :tender     => "kindness"
  :funny      => "mischief"
  :curious    => "curiosity"
}

pub table epithet(manner: Streak) -> Str {
  :dutiful    => "the responsible one"
  :blamed     => "the black sheep"
  :overlooked => "the forgotten one"
  :babied     => "the pet"
  :daring     => "the daredevil"
  :tender     => "the soft heart"
  :funny      => "the clown"
  :curious    => "the boffin"
}
