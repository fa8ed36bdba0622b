// What stands beside a part, in the album and on a card.
import ../game
import ../rules/parts { Part }
import ./offer { GiftButton }
import ./telephone { AskButton }

// A part may be given by morning, or asked for by night.
pub view PartButton(part: Part) {
  if game.newcomer is some(stranger) { <GiftButton part={part} stranger={stranger}/> }
  <AskButton part={part}/>
}
