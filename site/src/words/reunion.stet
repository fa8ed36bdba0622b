// The last chapter's words. They have to be true whoever holds the other parts, and of a picture
// that seats every guest by age.
import ../rules/character { Character }
import ../rules/ending { Ending }
import ../rules/parts { Part }
import ../rules/people { Person }
import ./voice { fit }

// What a guest does at the reunion comes from the parts that make their character.
pub fn conduct(guest: Character) -> Text {
  var script = "{entrance(guest.person)} [He] {scene(guest.defining)}"
  if guest.undertone is some(part) {
    is_contrast = part.streak.is_burden != guest.manner().is_burden
    script.add(" {if is_contrast { "And yet" } else { "Besides that," }} [he] {scene(part)}")
  }

  if not guest.person.is_stranger and guest.parts.size <= 3 {
    script.add(" You could see the lanterns through [him], but [he] stayed to the end.")
  }

  fit(script, guest.person)
}

table entrance(person: Person) -> Str {
  :ruth  => "Ruth came up from Bristol."
  :danny => "Danny came in the van."
  :josie => "Josie came on two trains and a bus."
  :kit   => "Kit came from round the corner."
  :felix => "We heard Felix’s harmonica before we saw him."
  :nell  => "Nell came through the gap in the hedge, as she always has."
  :gus   => "Gus arrived on the dot, by his own watch."
  :iris  => "Iris came, although she died in 1989, and nobody liked to mention it."
  :otto  => "Otto came by the back lane, having proved that it was quicker."
  :vera  => "Vera let herself in, wearing what I was wearing."
}

table scene(part: Part) -> Str {
  :bowled         => "proposed cricket, by candlelight, and bowled Mum’s cake clean off its stand with a pear."
  :broke_window   => "stood well away from the greenhouse, and when somebody dropped a glass, said “Sorry” from across the lawn."
  :not_picked     => "was given the spare teaspoons to mind, in case they were wanted, and still had them ready at the cheese."
  :baby           => "was given the corner of the cake with the most icing, already cut up small, and hadn’t the heart to say anything."
  :held_baby      => "was handed somebody’s baby at the gate, and ate the whole meal one-handed without asking whose."
  :said_word      => "said grace, and got the word into it, and Mum laughed until she had to be patted."
  :climbed_tower  => "went up the pear tree in good shoes to hang the lanterns, and stayed there for the view."
  :saved_fish     => "rescued eleven wasps from the lemonade, one at a time, on a spoon."
  :carried_home   => "finished [his] lemonade, held the glass a little way out, and waited peaceably for one of us to realise."
  :left_gate      => "got up three times to check that the gate was shut, and saw us see it."
  :nursed_lamb    => "noticed that Mum was cold before Mum did, and had a cardigan round her in mid-sentence."
  :measured_snow  => "measured the pear tree in wooden spoons, and was thrilled to find it up by nine."
  :drove          => "drank water, held everyone’s car keys, and kept working out when we ought to leave."
  :sang           => "led Happy Birthday, and went on to six further verses that none of us had known about."
  :left_behind    => "kept [his] bag on [his] knee and one eye on the cars, in case we should all go without saying."
  :built_rocket   => "had wired the seventy candles to light from one switch, and very nearly all of them did."
  :lit_fuse       => "was asked to light the candles, and said that we’d like that, wouldn’t we."
  :commentated    => "commentated on the carving of the ham in a whisper, until the carver had to put down the knife."
  :ran_for_help   => "ran to the shop for more ice, and came back to find that we had done the toast."
  :crossed_ice    => "said the thing that nobody has dared to say to Mum for thirty years, and it bore [his] weight."
  :wrote_letter   => "read out a telegram from the duck, regretting that it could not be with us."
  :found_comet    => "made us put out the lanterns and look at Mars, and for a minute we were all the same age."
  :had_blankets   => "was put in the only chair with arms, out of the draught, and couldn’t reach anything or hear the jokes."
  :not_woken      => "had only heard about the party by accident, and said several times that it really didn’t matter."
  :gave_speech    => "stood up with no notes and did all of us, in turn, and each of us thought the others very like."
  :fixed_fountain => "was found on the kitchen floor with the boiler in pieces, perfectly happy."
  :danced         => "put on Dad’s record and asked Mum to dance, and steered her gently round the molehills."
  :cooked         => "had been in the kitchen since five, and had to be fetched out for the photograph, and asked if it would take long."
  :walked_out     => "kept [his] coat on, and had parked facing the road."
  :wore_cosy      => "sensed a quarrel coming, and had the tea cosy on before it could land."
  :signed_forms   => "had brought a folder about Mum’s stairs, and couldn’t find a moment, and couldn’t put it down."
  :shaved_dad     => "found Mum by Dad’s old chair, and told her something that he had said on the ward, which had been saved for today."
  :not_told       => "kept asking what we were all talking about, and we kept saying, “Nothing, love.”"
  :read_notebook  => "emptied Dad’s rain gauge and wrote down the figure. It turns out that [he] has never missed a day."
  :took_boat      => "announced that Mum had never been on a motorbike, and that this was about to change."
  :kept_spoonful  => "slipped away to the pear tree with a second glass, and came back with it empty."
}

// What's left of a sibling who vanished, or a stranger who was turned away.
pub table trace_of(person: Person) -> Str {
  :ruth  => "There was a list on the fridge, in a firm hand that none of us knew. Everything on it had been done."
  :danny => "There was a man’s coat on the hook by the back door. It didn’t fit anybody."
  :josie => "On the way home I stopped at a petrol station and waited, and couldn’t think who for."
  :kit   => "Mum had cut the crusts off one sandwich. She stood holding it for quite a long time."
  :felix => "Somebody was playing a harmonica, several gardens away."
  :nell  => "I found a button in the grass."
  :gus   => "The hall clock was right, for once."
  :iris  => "Something red had blown into the top of the pear tree."
  :otto  => "A bicycle lamp came along the lane, slowed at our gate, and went on."
  :vera  => "Twice I turned to say something to the person next to me."
}

pub table ending_title(ending: Ending) -> Str {
  :as_it_was     => "Just As It Was"
  :much_the_same => "More of Us, Much the Same"
  :scapegoat     => "Somebody Has to Be the One"
  :spare_chair   => "One Place Too Many"
  :cuckoos       => "A Lovely Family"
  :room_for_all  => "Room in the Photograph"
}

pub table last_words(ending: Ending) -> Str {
  :as_it_was     => "It was exactly as bad as I had expected, and I knew every minute of it by heart. They are difficult, and they are all there. I counted them twice through the viewfinder, and said, “Smile,” and nobody did, and I took it."
  :much_the_same => "There were more plates to wash, and some of the old parts had new people in them. But I looked along the table, and someone I grew up with was still carrying what they were handed at seven. I had thought that numbers would do it. I asked them all to squeeze in a bit."
  :scapegoat     => "I have never seen the four of them so light. It all had to go somewhere, of course, and I saw where, when I passed the potatoes to someone who had only asked to be let in. That’s how you know that they’re really family."
  :spare_chair   => "Mum had laid the table from memory, and there was more of it than we needed. We joked about her age. But nobody would put the coats on an empty chair, and when I lined us up I found that I had left a gap, and I couldn’t make myself close it."
  :cuckoos       => "What a lovely family we are. Everybody says so. We told all the old stories, and everyone had been there. Afterwards, putting the album away, I found four pairs of shoes in the cupboard under the stairs, and I sat on the floor with them until it got dark."
  :room_for_all  => "All of it still happened: the window, the petrol station, the ward. But there were enough of us to carry it, and nobody was only that. When I got out the camera, somebody took it from me and balanced it on the wall, and they all moved up. There was room. I’m the one who’s blurred, from running."
}

pub table ending_hint(ending: Ending) -> Str {
  :as_it_was     => "Let nobody in."
  :much_the_same => "Let someone in, but leave a sibling burdened."
  :scapegoat     => "Free all four siblings, at a stranger’s expense."
  :spare_chair   => "Lose someone."
  :cuckoos       => "Lose all four."
  :room_for_all  => "Lose nobody, and leave nobody burdened."
}
