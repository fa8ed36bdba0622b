// What your diary says of each day's stranger.
import ../rules/calendar { Day }
import ../rules/people { Reading }

pub table headline(day: Day) -> Str {
  :monday    => "A brother I never had"
  :tuesday   => "A small girl, right at the front"
  :wednesday => "Somebody older than all of us"
  :thursday  => "The one in the red scarf"
  :friday    => "A boy who has done the sums"
  :saturday  => "She has my face"
}

pub table arrival(day: Day, reading: Reading) -> Str {
  :monday    | :as_1963 => "There’s a young man in the photograph, on the end, where there used to be wall. He has Mum’s chin. On the back someone has pencilled:"
  :monday    | :as_1968 => "There’s a lanky boy in the photograph, on the end, where there used to be wall. He has Mum’s chin. On the back someone has pencilled:"
  :tuesday   | _        => "She is about ten, and has pushed in at the very middle as though we had been saving the place. There’s crayon on the back:"
  :wednesday | _        => "He was born two years before Mum and Dad were married, and he stands a little apart, as if he knew it. The back says, in fountain pen:"
  :thursday  | _        => "She is the only one not squinting. The back gives two dates for her, and I wish that I hadn’t read the second. Under them:"
  :friday    | _        => "Twelve years old, and looking at the lens as if he could see how it works. He has ruled a line on the back, and written on it:"
  :saturday  | _        => "My twin, then. She’s standing just where I’d have stood, if I had ever put the camera down. It’s my own handwriting on the back:"
}

pub table plea(day: Day, reading: Reading) -> Str {
  :monday    | :as_1963 => "I wouldn’t need much. I could have driven, you know. I could have broken that window."
  :monday    | :as_1968 => "I wouldn’t need much. I could have been left behind, you know. I wouldn’t have minded."
  :tuesday   | _        => "I have been waiting AGES. Somebody else could be the baby for once."
  :wednesday | _        => "I should have been there to carry things. I gather that a child had to do it."
  :thursday  | _        => "I only get twenty-three years, whatever you decide. I’d like them to have had something in them."
  :friday    | _        => "There are thirty-six parts and they are not being used efficiently."
  :saturday  | _        => "You’ve been on your own behind that thing for so long. Wouldn’t you like someone on your side?"
}

pub table after_welcome(day: Day) -> Str {
  :monday    => "Mum rang, to ask whether Felix is still a vegetarian. I said that he was. I found that I knew."
  :tuesday   => "There’s a new row of pencil marks going up the kitchen door frame, and they’ve faded like the others."
  :wednesday => "A birthday card has turned up in my drawer for every year of my life, each with a pound note and the word “Regards.”"
  :thursday  => "I have missed her for fourteen years, since about teatime. I wouldn’t give it back."
  :friday    => "I have a small scar on my thumb now, from one of Otto’s experiments. I remember forgiving him."
  :saturday  => "The telephone went, and I knew who it was, and we both said, “I was just going to ring you.”"
}

pub table after_refusal(day: Day) -> Str {
  :monday    => "By evening it was only wall again. Somebody went by in the street, whistling, and I didn’t look."
  :tuesday   => "She has gone, but the grass is still a little flattened where she stood."
  :wednesday => "He went without any fuss. I think that he’d been expecting it since 1957."
  :thursday  => "So she never died, at least. I keep telling myself that it comes to the same thing."
  :friday    => "He has rubbed out his note, very neatly, and left the ruled line."
  :saturday  => "There’s just my shadow on the lawn again. It looks as if it’s leaning on something."
}
