// What the buttons do. Each changes the game, and then steers the window to what came of it.
import ./game
import ./rules/week { Move }
import ./steering

pub fn play(move: Move, click: PointerEvent) {
  if is_rest_of_double_click(click) { return }
  is_played = game.play(move)
  match move {
    :give(_) | :take_back(_) | :read_year(_) if is_played => {}
    :ring(_) if is_played => steering.turn_to_call()
    else => steering.turn_to_latest()
  }
}

pub fn start_over() {
  game.start_over()
  steering.turn_to_latest()
}

pub fn live_again(click: PointerEvent) {
  if is_rest_of_double_click(click) { return }
  game.live_again()
  steering.turn_to_latest()
}

// It lands on whatever the first click put under the pointer, which the player never chose.
pub fn is_rest_of_double_click(click: PointerEvent) -> Bool { click.click_count > 1 }
