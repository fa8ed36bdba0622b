// The album: a page for each anecdote, told with whoever holds its parts now.
import ../art/snapshot { Snapshot }
import ../game
import ../rules/parts { Anecdote, Part }
import ../words/anecdotes { closing, opening, role, telling }
import ./labels { Name, StreakTag }
import ./part_button { PartButton }

pub view Album() {
  <div class="sheaf">
    for anecdote in Anecdote.all { <Story anecdote={anecdote}/> }
  </div>
}

// A link to each year, with a mark for each of its parts.
pub view Contents() {
  <nav class="contents" aria-label="Years">
    for anecdote in Anecdote.all {
      <button
        class="plain"
        aria-label="{anecdote.year}, {anecdote.title}"
        data-tip={anecdote.title}
        on.click={turn_to(anecdote)}
      >
        "’{anecdote.year % 100}"
        <span>
          for part in anecdote.parts() { <Mark part={part}/> }
        </span>
      </button>
    }
  </nav>
}

// The focus goes too, so that Tab carries on from the story.
fn turn_to(anecdote: Anecdote) {
  Window.focus("story-{anecdote.name}")
  Window.scroll_to("story-{anecdote.name}")
}

view Mark(part: Part) {
  is_open = game.newcomer is some(stranger) and game.cast.obstacle(part, stranger) is none

  <i class.taken={game.cast.holder(part).is_stranger} class.open={is_open}></i>
}

view Story(anecdote: Anecdote) {
  <article class="story paper" id="story-{anecdote.name}" tabindex="-1" aria-label={anecdote.title}>
    <header>
      <div class="print"><Snapshot cast={game.cast} anecdote={anecdote}/></div>
      <div>
        <p class="eyebrow">{anecdote.year}</p>
        <h3>{anecdote.title}</h3>
        <p>{opening(anecdote)}</p>
      </div>
    </header>
    for part in anecdote.parts() { <Passage part={part}/> }
    <p class="closing">{closing(anecdote)}</p>
  </article>
}

view Passage(part: Part) {
  holder = game.cast.holder(part)
  text = telling(part, holder, game.reading)
  (before, after) = text.cut_text(holder.called)

  <div class="passage" id="part-{part.name}" class.retold={holder.is_stranger}>
    <div>
      <p class="billing">
        <span class="role">{role(part)}</span>
        <StreakTag streak={part.streak}/>
        <span class="ages">"ages {part.youngest}–{part.oldest}"</span>
      </p>
      <p class="telling" key={holder}>
        {before}
        if holder.is_stranger { <del>{part.sibling.called}</del> " " }
        <Name person={holder}/>
        {after else panic("every telling names its holder")}
      </p>
    </div>
    <PartButton part={part}/>
  </div>
}
