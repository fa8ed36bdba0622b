import ./ending { Ending }
import ./people { Reading }
import ./plays { play_at_random, play_to }

fn place_cards(ending: Ending) -> Text {
  cards = seating(play_to(ending).cast).map(seat => match seat {
    :mum => "Mum"
    :you => "you"
    :guest(character) => "{character.person.called}"
    :empty_chair(person) => "({person.called})"
  })

  cards.join(" ")
}

test place_cards {
  :as_it_was    => "Ruth Danny Mum Josie Kit"
  :spare_chair  => "Gus (Ruth) Mum Danny Josie Kit"
  :room_for_all => "Ruth Felix Danny Mum Josie Kit Nell you"
  :cuckoos      => "Gus (Ruth) Felix (Danny) Vera Mum Iris (Josie) Otto (Kit) Nell"
}

test "however many come, each has one seat, and the eldest sits first" {
  reading = each(Reading.as_1963, :as_1968)
  eldest_first: List<Person> = match reading {
    :as_1963 => [:gus, :ruth, :felix, :danny, :vera, :iris, :josie, :otto, :kit, :nell]
    :as_1968 => [:gus, :ruth, :danny, :vera, :iris, :josie, :felix, :otto, :kit, :nell]
  }

  var sizes = Set<Int>()
  for seed in 0..400 {
    cast = play_at_random(u32(seed), :reunion, reading: reading).cast
    seats = seating(cast)
    seated = seats.filter_map(seat => match seat {
      :guest(character) => some(character.person)
      :empty_chair(sibling) => some(sibling)
      :mum | :you => none
    })

    expect seated == eldest_first.filter(person => not person.is_stranger or cast.share(person) > 0)
    expect seats.count(seat => seat == :mum) == 1 and seats.count(seat => seat == :you) <= 1
    sizes.add(seated.size)
  }

  expect every size in 4..=9 { sizes.has(size) }
}
