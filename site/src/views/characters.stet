// A card for everyone who remains, which shows how their parts add up to their character.
import ../game
import ../rules/character { Character, family, strength }
import ../rules/ending { vanished }
import ../rules/parts { Streak }
import ../words/anecdotes { role }
import ../words/manners { epithet, sketch }
import ./labels { Cameo, Name, StreakTag }
import ./part_button { PartButton }

pub view Characters() {
  <div class="sheaf">
    <p class="aside">
      "A person takes after the kind of part that they hold most of. Dark labels are burdens, "
      "and a burden wins a tie."
    </p>
    for character in family(game.cast) { <Card character={character}/> }
    for sibling in vanished(game.cast) {
      <p class="aside gone">"There’s a card here headed “{sibling.called}”, with nothing on it."</p>
    }
  </div>
}

// A part that changes hands leaves its card, and so does its button. The tabindex lets the card
// catch the focus, so that Tab goes on from there.
view Card(character: Character) {
  person = character.person
  streaks = Streak.all.filter(streak => strength(character.parts, streak) > 0)

  <article class="character paper" id="character-{person.name}" tabindex="-1">
    <header>
      <Cameo character={character}/>
      <div>
        <p class="eyebrow">
          "Born {person.born(game.reading)} · {character.parts.size.with_noun("part", "parts")}"
        </p>
        <h3><Name person={person}/> ", {epithet(character.manner())}"</h3>
        <p class="sketch">{sketch(character)}</p>
      </div>
    </header>
    for streak in streaks.sorted_by(it => -strength(character.parts, it)) {
      <PartsOfStreak character={character} streak={streak}/>
    }
  </article>
}

view PartsOfStreak(character: Character, streak: Streak) {
  parts = character.parts.filter(part => part.streak == streak)

  <div class="group">
    <p class="strength"><StreakTag streak={streak}/> " × {parts.size}"</p>
    <ul>
      for part in parts {
        <li>
          <span>{role(part)} " " <small>{part.anecdote.year}</small></span>
          <PartButton part={part}/>
        </li>
      }
    </ul>
  </div>
}
