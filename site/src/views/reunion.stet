// The last chapter.
import ../art/party { Party }
import ../game
import ../rules/character { Character, family, strength }
import ../rules/ending { ending_of, vanished }
import ../steering
import ../words/manners { epithet }
import ../words/reunion { conduct, ending_title, last_words, trace_of }
import ./labels { Cameo, Name, StreakTag }

// There's no diary on Sunday, so going to bed on Saturday brings the focus here instead.
pub view Reunion() {
  ending = ending_of(game.cast)

  <section class="reunion" id={steering.latest_id} tabindex="-1" aria-label="The reunion">
    <div class="print"><Party cast={game.cast}/></div>
    <div class="chapter paper">
      <header>
        <p class="eyebrow">"Sunday · The last chapter"</p>
        <h2>{ending_title(ending)}</h2>
        <p>"We carried the table out under the pear tree, and one by one they came."</p>
      </header>
      <div class="guests">
        for guest in family(game.cast) { <Guest guest={guest}/> }
      </div>
      <div class="farewell">
        for sibling in vanished(game.cast) { <p class="absence">{trace_of(sibling)}</p> }
        if not game.week.turned_away().is_empty() {
          <p class="echoes">{game.week.turned_away().map(it => "{trace_of(it)}").join(" ")}</p>
        }
        <p class="last-words">{last_words(ending)}</p>
      </div>
    </div>
  </section>
}

view Guest(guest: Character) {
  share = guest.parts.size.with_noun("part", "parts")

  <article class="guest" id="guest-{guest.person.name}">
    <Cameo character={guest}/>
    <div>
      <h3><Name person={guest.person}/> ", {epithet(guest.manner())}"</h3>
      <p class="because">
        <StreakTag streak={guest.manner()}/>
        " in {strength(guest.parts, guest.manner())} of {share}"
      </p>
      <p class="conduct">{conduct(guest)}</p>
    </div>
  </article>
}
