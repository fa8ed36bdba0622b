// Your diary, which says where the week has got to.
import ../game
import ../presses
import ../rules/calendar { Day }
import ../rules/people { Reading }
import ../rules/room { forecast }
import ../rules/week { MadeCall }
import ../steering
import ../words/needs { foretelling }
import ../words/news { call_news }
import ../words/strangers { after_refusal, after_welcome, arrival, headline, plea }
import ../words/telephone { homecoming, reply, request }
import ./bulletin { Bulletin, NewsList }
import ./labels { Name }

pub view Diary() {
  <section class="diary paper" id={steering.latest_id} tabindex="-1" aria-label="Your diary">
    match game.hour {
      :prologue => <Prologue/>
      :morning(day) => <Morning day={day}/>
      :evening(day) => <Evening day={day}/>
      :reunion => {}
    }
  </section>
}

view Prologue() {
  <p class="eyebrow">"Sunday night, 2003"</p>
  <h2>"Mum turns seventy in a week"</h2>
  <p>
    "Everyone is coming, and I’m dreading it. "
    <Name person={:ruth}/> " can’t sit down, "
    <Name person={:danny}/> " won’t take his coat off, nobody hears "
    <Name person={:josie}/> ", and "
    <Name person={:kit}/> " is thirty-one and can’t boil an egg. It’s all in the album: "
    "you’re handed a part at seven and you play it for life. I only ever held the camera."
  </p>
  <p>"If there had been more of us, it might have gone round more fairly."</p>
  <footer><BedButton/></footer>
}

view Morning(day: Day) {
  <p class="eyebrow">"{day.called} morning"</p>
  <h2>{headline(day)}</h2>
  if day == :monday { <Smudge/> } else { <Arrival day={day} reading={game.reading}/> }
}

view Arrival(day: Day, reading: Reading) {
  stranger = day.stranger
  born = stranger.born(reading)
  years = if stranger.died is some(died) { "{born}–{died}" } else { "born {born}" }

  <p>{arrival(day, reading)}</p>
  <blockquote>
    {plea(day, reading)} " "
    <cite class.smudged={day == :monday}>"— " <Name person={stranger}/> ", {years}"</cite>
  </blockquote>
}

// Both readings share one button, so that it keeps the focus. site/monday.css keeps it in its
// place, which is why the other reading's words are here too, unseen.
view Smudge() {
  other = if game.reading == :as_1963 { Reading.as_1968 } else { :as_1963 }

  <div class="readings">
    <div><Arrival day={:monday} reading={game.reading}/></div>
    <div class="unread"><Arrival day={:monday} reading={other}/></div>
  </div>
  <p class="doubt">"The last figure is smudged. It could be 1963 or 1968."</p>
  <footer>
    <button class="year-button small" on.click={presses.play(:read_year(other), event)}>
      "Read it as {other.year}"
    </button>
    <small>"Any part that no longer suits him goes back."</small>
  </footer>
}

view Evening(day: Day) {
  is_welcome = game.cast.share(day.stranger) > 0

  <p class="eyebrow">"{day.called} night"</p>
  if is_welcome {
    <h2>"There has always been {day.stranger.called}"</h2>
    <p>{after_welcome(day)}</p>
    <Bulletin stranger={day.stranger}/>
  } else {
    <h2>"There never was any {day.stranger.called}"</h2>
    <p>{after_refusal(day)}</p>
  }
  if game.week.made_call is some(made) { <Conversation made={made}/> }
  if game.week.can_call() {
    <p class="telephone">
      "I could make one call tonight, to someone I welcomed on an earlier day, and ask for a part "
      "back."
    </p>
  }
  if forecast(game.week) is some(tomorrow) {
    <p class="forecast">{foretelling(tomorrow, game.reading)}</p>
  }
  <footer>
    <BedButton/>
    <button on.click={presses.play(:reconsider, event)}>"Think again"</button>
    <small>"Once you sleep on it, it’s for good."</small>
  </footer>
}

view Conversation(made: MadeCall) {
  stranger = made.before.holder(made.call.part)
  sibling = made.call.part.sibling

  <section class="call" id={steering.call_id} tabindex="-1" aria-label="Tonight’s call">
    <p class="request">{request(made.call, stranger)}</p>
    <blockquote>
      {reply(made.call, stranger)} " " <cite>"— " <Name person={stranger}/></cite>
    </blockquote>
    if made.before.share(sibling) == 0 { <p class="homecoming">{homecoming(sibling)}</p> }
    <NewsList items={call_news(made.call, made.before, game.cast)}/>
    <button class="small" on.click={presses.play(:take_back_call, event)}>
      "Take back the call"
    </button>
  </section>
}

view BedButton() {
  <button class="primary" on.click={presses.play(:sleep, event)}>"Go to bed"</button>
}
