import ./people { siblings }

test "a dozen anecdotes in order, with three parts each" {
  expect Anecdote.all.size == 12
  expect Anecdote.all.all(anecdote => anecdote.parts().size == 3)
  years = Part.all.map(part => part.anecdote.year)
  expect years == years.sorted()
}

test "each sibling really played nine parts, of which four were burdens" {
  for sibling in siblings {
    played = Part.all.filter(part => part.sibling == sibling)
    expect played.size == 9
    expect played.count(part => part.streak.is_burden) == 4
    expect played.all(part => misfit(sibling, part, :as_1963) is none)
  }
}

test "a misfit says what's wrong" {
  expect misfit(:nell, :broke_window, :as_1963) == some(:unborn)
  expect misfit(:iris, :cooked, :as_1963) == some(:dead(1989))
  expect misfit(:vera, :drove, :as_1963) == some(:too_young(15))
  expect misfit(:felix, :baby, :as_1963) == some(:too_old(10))
}

test "both ends of a range of ages are allowed" {
  expect misfit(:felix, :drove, :as_1963) is none
  expect misfit(:nell, :baby, :as_1963) is none
  expect misfit(:otto, :baby, :as_1963) is none
}

test "there's a stranger for every part" (part: Part) {
  expect Person.all.any(person => person.is_stranger and misfit(person, part, :as_1963) is none)
}

// Everyone who can ever hold a part, with their age that year, if Felix was born in 1963.
fn candidates(part: Part) -> Text {
  strangers =
    Person.all.filter(person => person.is_stranger and misfit(person, part, :as_1963) is none)
  people = [part.sibling] + strangers
  people.map(person => "{person.called} {person.age_in(part.anecdote.year, :as_1963)}").join(", ")
}

// A saved week loses any gift that's no longer allowed, so think before taking a name from here.
test candidates {
  :bowled         => "Ruth 10, Felix 8, Gus 14"
  :broke_window   => "Danny 7, Felix 8, Iris 5, Vera 6"
  :not_picked     => "Josie 4, Felix 8, Iris 5, Vera 6"
  :baby           => "Kit 1, Nell 0, Otto 2"
  :held_baby      => "Ruth 12, Felix 10, Gus 16"
  :said_word      => "Josie 6, Iris 7, Vera 8"
  :climbed_tower  => "Ruth 15, Felix 13, Gus 19, Vera 11"
  :saved_fish     => "Danny 12, Felix 13, Iris 10, Vera 11"
  :carried_home   => "Kit 4, Nell 3, Otto 5"
  :left_gate      => "Danny 14, Felix 15, Iris 12, Vera 13"
  :nursed_lamb    => "Josie 11, Iris 12, Otto 7, Vera 13"
  :measured_snow  => "Kit 6, Nell 5, Otto 7"
  :drove          => "Ruth 19, Felix 17, Gus 23"
  :sang           => "Kit 8, Nell 7, Otto 9"
  :left_behind    => "Josie 13, Nell 7, Iris 14, Otto 9, Vera 15"
  :built_rocket   => "Kit 9, Nell 8, Iris 15, Otto 10"
  :lit_fuse       => "Danny 17, Felix 18, Iris 15, Vera 16"
  :commentated    => "Josie 14, Felix 18, Iris 15, Otto 10, Vera 16"
  :ran_for_help   => "Josie 17, Nell 11, Iris 18, Otto 13, Vera 19"
  :crossed_ice    => "Danny 20, Felix 21, Gus 27, Iris 18, Vera 19"
  :wrote_letter   => "Ruth 23, Felix 21, Gus 27, Iris 18, Vera 19"
  :found_comet    => "Ruth 25, Felix 23, Nell 13, Gus 29, Iris 20, Otto 15, Vera 21"
  :had_blankets   => "Kit 14, Nell 13, Otto 15"
  :not_woken      => "Josie 19, Nell 13, Iris 20, Otto 15, Vera 21"
  :gave_speech    => "Josie 21, Felix 25, Gus 31, Iris 22, Vera 23"
  :fixed_fountain => "Kit 16, Nell 15, Otto 17"
  :danced         => "Danny 24, Felix 25, Gus 31, Iris 22, Otto 17, Vera 23"
  :cooked         => "Ruth 31, Felix 29, Gus 35, Otto 21, Vera 27"
  :walked_out     => "Danny 28, Felix 29, Gus 35, Otto 21, Vera 27"
  :wore_cosy      => "Kit 20, Felix 29, Nell 19, Otto 21, Vera 27"
  :signed_forms   => "Ruth 35, Felix 33, Gus 39, Otto 25, Vera 31"
  :shaved_dad     => "Danny 32, Felix 33, Nell 23, Gus 39, Otto 25, Vera 31"
  :not_told       => "Kit 24, Nell 23, Otto 25"
  :read_notebook  => "Danny 35, Felix 36, Nell 26, Gus 42, Otto 28, Vera 34"
  :took_boat      => "Ruth 38, Felix 36, Nell 26, Gus 42, Otto 28, Vera 34"
  :kept_spoonful  => "Josie 32, Felix 36, Nell 26, Gus 42, Otto 28, Vera 34"
}

test "the Felix of 1968 suits these parts, at these ages" {
  suited = Part.all.filter(part => misfit(:felix, part, :as_1968) is none)
  expect suited.map(part => (part, Person.felix.age_in(part.anecdote.year, :as_1968))) == [
    (Part.not_picked, 3), (:said_word, 5), (:saved_fish, 8), (:left_gate, 10), (:nursed_lamb, 10),
    (:sang, 12), (:left_behind, 12), (:built_rocket, 13), (:lit_fuse, 13), (:commentated, 13),
    (:ran_for_help, 16), (:crossed_ice, 16), (:wrote_letter, 16), (:found_comet, 18),
    (:not_woken, 18), (:gave_speech, 20), (:danced, 20), (:cooked, 24), (:walked_out, 24),
    (:wore_cosy, 24), (:signed_forms, 28), (:shaved_dad, 28), (:read_notebook, 31),
    (:took_boat, 31), (:kept_spoonful, 31),
  ]
}
