// An anecdote's snapshot, with whoever holds its parts drawn at the age they were that year.
import ../rules/cast { Cast }
import ../rules/parts { Anecdote, Part }
import ../words/voice { listed }
import ./figure { Figure }
import ./looks { look_of }
import ./scenery { Foreground, Scenery }

// Where the part's player has their feet, and how large they're drawn.
table spot(part: Part) -> (Int, Int, F64) {
  :bowled         => (48, 188, 0.85)
  :broke_window   => (132, 186, 0.9)
  :not_picked     => (266, 156, 0.6)
  :baby           => (150, 152, 0.9)
  :held_baby      => (82, 190, 0.85)
  :said_word      => (228, 190, 0.95)
  :climbed_tower  => (71, 80, 0.42)
  :saved_fish     => (166, 190, 0.8)
  :carried_home   => (254, 190, 0.85)
  :left_gate      => (72, 178, 0.7)
  :nursed_lamb    => (144, 190, 0.8)
  :measured_snow  => (238, 190, 0.85)
  :drove          => (206, 184, 0.54)
  :sang           => (146, 170, 0.62)
  :left_behind    => (56, 152, 0.5)
  :built_rocket   => (40, 188, 0.78)
  :lit_fuse       => (108, 190, 0.72)
  :commentated    => (256, 192, 0.74)
  :ran_for_help   => (34, 112, 0.4)
  :crossed_ice    => (128, 168, 0.62)
  :wrote_letter   => (256, 196, 0.7)
  :found_comet    => (64, 184, 0.72)
  :had_blankets   => (150, 188, 0.72)
  :not_woken      => (261, 162, 0.25)
  :gave_speech    => (52, 190, 0.74)
  :fixed_fountain => (132, 188, 0.7)
  :danced         => (254, 190, 0.74)
  :cooked         => (82, 186, 0.74)
  :walked_out     => (258, 172, 0.64)
  :wore_cosy      => (168, 186, 0.74)
  :signed_forms   => (36, 190, 0.74)
  :shaved_dad     => (142, 176, 0.7)
  :not_told       => (262, 188, 0.68)
  :read_notebook  => (88, 182, 0.66)
  :took_boat      => (150, 178, 0.72)
  :kept_spoonful  => (214, 182, 0.66)
}

pub view Snapshot(cast: Cast, anecdote: Anecdote) {
  players = anecdote.parts().map(part => cast.holder(part))
  caption = listed(players.map(it => "{it.called} at {it.age_in(anecdote.year, cast.reading)}"))

  <svg viewBox="0 0 300 200" role="img" aria-label={caption}>
    <Scenery anecdote={anecdote}/>
    for part in anecdote.parts() { <Player cast={cast} part={part}/> }
    <Foreground anecdote={anecdote}/>
    <rect width="300" height="200" fill="#d9a050" opacity=".1"/>
  </svg>
}

view Player(cast: Cast, part: Part) {
  (x, y, size) = spot(part)
  holder = cast.holder(part)

  <g
    class="player"
    key={holder}
    data-person={holder.name}
    transform="translate({x} {y}) scale({size})"
    opacity="{cast.presence(holder)}%"
  >
    <Figure
      look={look_of(holder)}
      age={holder.age_in(part.anecdote.year, cast.reading)}
      streak={part.streak}
    />
  </g>
}
