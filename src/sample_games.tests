// Plays a Game by its actions, with no keys or screen, for the tests of several modules. Unlike a
// slab from the quarry, one that's made by hand needn't have just one explanation.
import ./game { Action, Game }
import ./places { route }
import ./samples { crossroads, slab_of }
import ./slab { Print }
import ./tracing { Tracing }
import ./wording

// The animals are Dasher, Mudpup and Tallneck, in that order.
pub fn small_game() -> Game { Game.new(1, Tracing.new(slab_of(crossroads()))) }

pub fn dasher_prints() -> List<Print> { crossroads()[0].prints }

pub fn with_dasher_traced() -> Game {
  var game = small_game()
  for print in dasher_prints() { act_on(edit game, print, :link(:last)) }
  game
}

pub fn act_on(edit game: Game, print: Print, action: Action) {
  for heading in route(game.tracing.slab, game.cursor, print) { game.act(:move(heading)) }
  game.act(action)
}

// Asks for a hint, and returns its words.
pub fn ask(edit game: Game) -> Text {
  game.act(:hint)
  wording.hint(game, game.hint else panic("no hint is showing"))
}
