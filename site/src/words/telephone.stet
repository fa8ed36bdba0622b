// What you hear when you ring a stranger, and what your diary makes of it.
import ../rules/call { Call }
import ../rules/people { Person }
import ./anecdotes { role }
import ./voice { fit }

pub fn request(call: Call, stranger: Person) -> Text {
  offered = call.exchange.map(part => role(part)) else "nothing"
  fit("I rang [name], and asked for {role(call.part)}. I offered [him] {offered}.", stranger)
}

pub fn reply(call: Call, stranger: Person) -> Str {
  if call.exchange is none { reply_to_nothing(stranger) } else { reply_to_exchange(stranger) }
}

table reply_to_exchange(stranger: Person) -> Str {
  :felix => "A swap? Go on, then. I’d only just got that one to fit, but no harm done."
  :nell  => "Only if the new one’s BETTER. Is it? Well, it’s mine now, and no swapsies back."
  :gus   => "One moment, while I find a pen. One out, one in. Yes, that seems to be in order."
  :iris  => "Isn’t it a clear line, considering? Yes, let me have that one. It’s lovely to be given another day."
  :otto  => "One for one leaves the total unchanged. I’d have suggested it myself by Sunday."
  else   => panic("only a stranger from before Saturday is rung")
}

table reply_to_nothing(stranger: Person) -> Str {
  :felix => "Have it, have it. I said I wouldn’t need much. Funny, I can’t think how that tune went now."
  :nell  => "For NOTHING? That’s not fair. Oh, take it, then. I never even liked that one."
  :gus   => "Of course. I was only carrying it until somebody asked. Regards to your mother."
  :iris  => "Take it, love. I shan’t be using it. Only tell it sometimes, and say that I was there."
  :otto  => "I had allowed a margin for this. Please note that the margin is now smaller."
  else   => panic("only a stranger from before Saturday is rung")
}

// What you notice when a sibling who had vanished comes back.
pub table homecoming(sibling: Person) -> Str {
  :ruth  => "When I put the receiver down, somebody had done the washing-up, and I said, “Oh, Ruth, you shouldn’t have.”"
  :danny => "There’s a van across the end of the drive, and Danny is sitting in it with his coat on, wondering whether to knock."
  :josie => "Somebody on the stairs said, “I’ve been here all along, actually,” and it was Josie, and for once I heard."
  :kit   => "The telephone rang again at once, and it was Kit, to ask how long you give an egg."
  else   => panic("only a real sibling comes back")
}
