// The morning's controls: a button on each part, and the bar where you give your answer.
import ../game
import ../presses
import ../rules/calendar { Day }
import ../rules/parts { Part }
import ../rules/people { Person }
import ../rules/room { scant_room }
import ../words/anecdotes { role }
import ../words/needs { tally, too_little_room }
import ../words/news { excuse }
import ../words/voice { fit }
import ./bulletin { Bulletin }

// Giving and giving back share one button, so that it keeps the focus.
pub view GiftButton(part: Part, stranger: Person) {
  is_given = game.cast.holder(part) == stranger

  if not is_given and game.cast.obstacle(part, stranger) is some(obstacle) {
    <span class="excuse">{excuse(obstacle, stranger)}</span>
    return
  }

  label = if is_given { "Back to {part.sibling.called}" } else { "Give to {stranger.called}" }

  <button
    class="gift small"
    class.given={is_given}
    aria-label="{label}: {role(part)}"
    on.click={presses.play(if is_given { :take_back(part) } else { :give(part) }, event)}
  >
    {label}
  </button>
}

pub view AnswerBar(day: Day) {
  stranger = day.stranger
  share = game.cast.share(stranger)
  scant = scant_room(game.week)

  <section class="answer paper" aria-label="Your answer">
    <div class="tally" class.crowded={scant is not none}>
      <div class="slots" aria-hidden="true">
        for slot in 0..max(share, day.asks) { <i class.filled={slot < share}></i> }
      </div>
      <p>
        {if scant is some(room) { too_little_room(day, room) } else { tally(day, share) }}
      </p>
    </div>
    <div class="outlook" role="status">
      if share > 0 {
        <Bulletin stranger={stranger}/>
      } else if scant is none {
        <p class="hint">
          {fit(
            "Give [him] parts from the album. Your siblings are freed of what [he] takes, but they fade.",
            stranger,
          )}
        </p>
      }
    </div>
    <div class="answer-buttons">
      <button on.click={presses.play(:turn_away, event)}>{fit("Turn [him] away", stranger)}</button>
      <button
        class="primary"
        disabled={not game.week.can_welcome()}
        on.click={presses.play(:welcome, event)}
      >
        "Welcome {stranger.called}"
      </button>
    </div>
  </section>
}
