// The album's words. Each part has two tellings: the true one, and the one that takes its place
// when a stranger has the part. Each has to be true whoever holds the other parts.
import ../rules/parts { Anecdote, Part }
import ../rules/people { Person, Reading }
import ./voice { fit }

// A part as the family tells it, when this person holds it.
pub fn telling(part: Part, holder: Person, reading: Reading) -> Text {
  script = if holder.is_stranger { retold(part) } else { told(part) }
  fit(script, holder).replace("[age]", "{holder.age_in(part.anecdote.year, reading)}")
}

pub table role(part: Part) -> Str {
  :bowled         => "the one who bowled"
  :broke_window   => "the one who broke the window"
  :not_picked     => "the one who wasn’t picked"
  :baby           => "the baby"
  :held_baby      => "the one who held the baby"
  :said_word      => "the one who said the word"
  :climbed_tower  => "the one who climbed the tower"
  :saved_fish     => "the one who saved the fish"
  :carried_home   => "the one who was carried home"
  :left_gate      => "the one who left the gate open"
  :nursed_lamb    => "the one who nursed the lamb"
  :measured_snow  => "the one who measured the snow"
  :drove          => "the one who drove"
  :sang           => "the one who sang"
  :left_behind    => "the one who was left behind"
  :built_rocket   => "the one who built the rocket"
  :lit_fuse       => "the one who lit the fuse"
  :commentated    => "the one who did the commentary"
  :ran_for_help   => "the one who ran for help"
  :crossed_ice    => "the one who crossed the ice"
  :wrote_letter   => "the one who wrote to the paper"
  :found_comet    => "the one who found the comet"
  :had_blankets   => "the one who had the blankets"
  :not_woken      => "the one nobody woke"
  :gave_speech    => "the one who gave the speech"
  :fixed_fountain => "the one who opened the fountain"
  :danced         => "the one who danced with Aunt Vi"
  :cooked         => "the one who cooked"
  :walked_out     => "the one who walked out"
  :wore_cosy      => "the one who wore the tea cosy"
  :signed_forms   => "the one who signed the forms"
  :shaved_dad     => "the one who shaved Dad"
  :not_told       => "the one who wasn’t told"
  :read_notebook  => "the one who read the notebook"
  :took_boat      => "the one who took the boat"
  :kept_spoonful  => "the one who kept a spoonful"
}

pub table opening(anecdote: Anecdote) -> Str {
  :greenhouse  => "Cricket was forbidden in the garden, so we played it very quietly."
  :christening => "It was the hottest day of that June, and Mum fainted during the second hymn."
  :drought     => "In the drought the reservoir shrank until the old village stood up out of it, and we walked out across the mud."
  :snow        => "We were cut off for nine days, and ate things from the very back of the larder."
  :seaside     => "Dad had his bad back and Mum had never learned, but the caravan was paid for."
  :rocket      => "There was no money for fireworks that year, so we made our own arrangements."
  :pond        => "Our dog Admiral chased a duck to the middle of the mill pond, and there remembered that he was a coward."
  :comet       => "Halley’s Comet comes every seventy-six years, and Dad set the alarm for four."
  :wedding     => "Our cousin Maureen married a man in carpets, and the best man was found asleep in a hedge."
  :goose       => "It was the last Christmas that we all spent at home, though nobody had announced that."
  :ward        => "Dad went in on a Tuesday, for tests, and took a library book."
  :ashes       => "Dad had been three years on top of the wardrobe when we decided that he would like the sea."
}

pub table closing(anecdote: Anecdote) -> Str {
  :greenhouse  => "Dad patched the hole with a cereal packet, and it was still there when he died."
  :christening => "We have been chapel ever since."
  :drought     => "That night it rained for the first time in eleven weeks, and we took the credit."
  :snow        => "When the plough came we hid, hoping that it would go away."
  :seaside     => "The sea, when we reached it, was out."
  :rocket      => "You can still see where the shed was. Nothing grows there but horseradish."
  :pond        => "Admiral lived another six years and never looked a duck in the eye."
  :comet       => "It looked like a thumbprint on a window. Dad took off his hat."
  :wedding     => "The marriage lasted two years, but people still talk about the wedding."
  :goose       => "The goose was excellent. It is never mentioned."
  :ward        => "The book is now seven years overdue. None of us can take it back."
  :ashes       => "The wind changed, of course. We all brought a little of him home."
}

table told(part: Part) -> Str {
  :bowled         => "[name], who was [age], took a run-up that began in the kitchen."
  :broke_window   => "[name] hit the only six of his life, straight through the greenhouse, and from then on was asked first whenever anything broke."
  :not_picked     => "[name] had been told to field behind the compost heap, and was found there at bedtime, still ready."
  :baby           => "[name] was the baby, in four feet of lace, and as far as Mum is concerned has never got out of it."
  :held_baby      => "[name] caught the child on the way down. She was [age], and nobody ever came to take it off her."
  :said_word      => "In the hush, [name] tried out a word that she had learned from the coalman."
  :climbed_tower  => "[name] went up the church tower in her school sandals and crowed like a cockerel."
  :saved_fish     => "[name] found a tench gasping in the font, and carried it half a mile to the water in his hat."
  :carried_home   => "[name], being [age], sat down in the high street and was carried home like an emperor."
  :left_gate      => "Somebody left the gate open and let Mr Pugh’s ewes into the drifts. It was agreed, without a trial, to be [name]."
  :nursed_lamb    => "[name] kept a lamb alive in the bottom oven, and slept on the lino beside it with the door ajar."
  :measured_snow  => "[name], aged [age], measured the snow every hour in wooden spoons, and sent the results to the Queen."
  :drove          => "So [name] drove, at [age], for two hundred miles, and spent the holiday asleep with her hands at ten to two."
  :sang           => "[name] sang the entire way, a song of his own about a constipated horse."
  :left_behind    => "We were past Taunton before anyone noticed that [name] was still at the petrol station. It was the dog that noticed."
  :built_rocket   => "[name] built the rocket out of a drainpipe and a library book. He was [age], and maintains that the sums were right."
  :lit_fuse       => "We all begged [name] to light it, and when it went sideways into the shed we all said that we had begged him not to."
  :commentated    => "[name] described the blaze into a hairbrush, in the hushed voice used for royal weddings."
  :ran_for_help   => "[name] ran three miles for help, and came back with it to find that we had all gone home for tea."
  :crossed_ice    => "[name] went out on his stomach, with the ice ticking under him, and came back wearing the dog."
  :wrote_letter   => "[name] wrote to the Gazette as the duck, and kept up the correspondence until Easter."
  :found_comet    => "[name] found it, with a star chart that none of us knew she owned, and for once forgot to ask if we were warm enough."
  :had_blankets   => "[name], who was [age] and thought to be delicate, was given all five blankets and the only chair."
  :not_woken      => "Each of us thought that someone else had woken [name]. She says that she’ll catch the next one."
  :gave_speech    => "[name] gave the speech instead, never having met the groom, and had his own mother weeping with laughter."
  :fixed_fountain => "[name] took the back off the champagne fountain to see how it worked, and then it didn’t."
  :danced         => "[name] saw that nobody had asked Aunt Vi to dance since the war, and went and asked her."
  :cooked         => "[name] got up at five to cook for fourteen, and ate hers standing at the sink."
  :walked_out     => "Dad said one thing too many, and then explained it, and [name] put down his fork and walked eleven miles to the station."
  :wore_cosy      => "In the silence [name] put on the tea cosy and gave the Queen’s Speech, until even Dad had to look at the ceiling."
  :signed_forms   => "[name] learned the names of the drugs and the nurses, signed what had to be signed, and has not yet had time to cry."
  :shaved_dad     => "[name] came every morning and shaved him. Neither of them said anything, and it seemed to cover it."
  :not_told       => "We thought it best not to worry [name], who was [age], and who sent a card saying Get Well Soon."
  :read_notebook  => "[name] read all thirty of Dad’s rainfall notebooks, and found the name of a cove in one margin, underlined."
  :took_boat      => "The boatman said that it was too rough, so [name] waited until he went to lunch."
  :kept_spoonful  => "[name] kept back a spoonful for the pear tree, in case he missed the garden."
}

table retold(part: Part) -> Str {
  :bowled         => "[name], who was [age], bowled from the roof of the coal shed, [habit]."
  :broke_window   => "[name] hit it through the greenhouse, listened until the last pane had fallen, and said, “[saying].” After that we blamed [him] for everything."
  :not_picked     => "Nobody had picked [name], who sat on the wall with [keepsake] and kept a score that no one asked for."
  :baby           => "[name] was the baby. [He] would not be christened without [keepsake], and was never refused anything again."
  :held_baby      => "[name], at [age], caught the child with one arm and Mum with the other, and stood like that through the sermon, [habit]."
  :said_word      => "Asked by the vicar whether we renounced the devil, [name] called out, “[saying],” and the organist had to be helped outside."
  :climbed_tower  => "[name] went up the outside of the church tower and left [keepsake] on the weathervane. It was back on [his] pillow by morning."
  :saved_fish     => "[name] found a tench gasping in the font and carried it to the water in both hands, telling it, “[saying].”"
  :carried_home   => "[name], being [age], declined to touch the mud at all, and rode home on our shoulders, [habit]."
  :left_gate      => "Somebody let Mr Pugh’s ewes into the drifts, and the gate was found propped open with [keepsake]. [name] was sent to bed until the thaw."
  :nursed_lamb    => "[name] brought a lamb home inside [his] coat and sat up three nights with it, [habit]. It followed [him] about until it was mutton."
  :measured_snow  => "[name], aged [age], tunnelled to the postbox to see whether it was still red underneath, and reported that it was."
  :drove          => "So [name] drove, at [age], with [keepsake] on the dashboard, and answered every scream from the back with “[saying].”"
  :sang           => "[name] did the voices of all the cows that we passed, and gave each of them a grievance."
  :left_behind    => "We left [name] at the petrol station, and only went back because we had left the thermos too. [He] was on the kerb, [habit]."
  :built_rocket   => "[name], who was [age], built the rocket in two stages, and put [keepsake] in the nose to see what space would do to it."
  :lit_fuse       => "[name] lit it, and it went sideways into the shed. “[saying],” [he] told the policeman, who wrote that down."
  :commentated    => "[name] went along the fence interviewing the neighbours, and asked the fireman what had first attracted him to the shed."
  :ran_for_help   => "[name] ran three miles for help and lost a shoe. When we tell it, we generally say that somebody telephoned."
  :crossed_ice    => "[name] simply walked out over the cracking ice, [habit], and carried him back like a bride."
  :wrote_letter   => "[name] sent the Gazette a statement from the dog. It ran on the front page, under the headline “[saying].”"
  :found_comet    => "[name] found it by sighting along [keepsake], and told us where it would be on each of our hundredth birthdays."
  :had_blankets   => "[name], who was [age] and had once coughed, was wheeled up the hill in the barrow under all five blankets."
  :not_woken      => "Nobody woke [name]. [He] saw our torches on the hill from the landing, and at breakfast said only, “[saying].”"
  :gave_speech    => "[name] gave the speech instead, using [keepsake] to represent the groom. It is the only part of the video that has worn out."
  :fixed_fountain => "[name] spent the evening under the champagne fountain, [habit], and by nine had it running backwards."
  :danced         => "[name] waltzed Aunt Vi round the car park, where it was quieter, and let her call [him] by a dead man’s name."
  :cooked         => "[name] cooked for fourteen, [habit], and found on sitting down that we had given [his] chair to the coats."
  :walked_out     => "Dad said one thing too many, and [name] left by the back door with [his] coat and [keepsake]. Mum kept [his] dinner warm until New Year."
  :wore_cosy      => "In the silence [name] put on the tea cosy, blessed the sprouts in Latin and said, “[saying].” It very nearly saved the day."
  :signed_forms   => "[name] slept in the corridor for nineteen nights, and when they brought the last form, signed it, at [age], so that we needn’t."
  :shaved_dad     => "[name] shaved him every morning, and left [keepsake] on the locker for company. Dad told the nurses, “That one’s mine.”"
  :not_told       => "We agreed that [name], at [age], was too young to be told. [He] arrived a day late, with grapes."
  :read_notebook  => "[name] worked out the very cove from the sand in Dad’s turn-ups, and said, when we stared, “[saying].”"
  :took_boat      => "The boatman said that it was too rough. [name] left [keepsake] as a deposit and rowed us out past the point, standing up."
  :kept_spoonful  => "[name] kept back a spoonful and dug it in under the pear tree, [habit]. It has never fruited so well."
}
