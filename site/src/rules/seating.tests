import ./ending { Ending }
import ./plays { play_to }

fn place_cards(ending: Ending) -> Text {
  cards = seating(play_to(ending).cast).map(seat => match seat {
    :mum => "Mum"
    :you => "you"
    :guest(character) => "{character.person.called}"
    :empty_chair(person) => "({person.called})"
  })

  cards.join(" ")
}

test place_cards {
  :as_it_was    => "Ruth Danny Mum Josie Kit"
  :spare_chair  => "Gus (Ruth) Mum Danny Josie Kit"
  :room_for_all => "Ruth Felix Danny Mum Josie Kit Nell you"
  :cuckoos      => "Gus (Ruth) Felix (Danny) Vera Mum Iris (Josie) Otto (Kit) Nell"
}
