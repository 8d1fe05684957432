// One sitting: the slab that's being played, and the others that the player has visited.
import ./game { Game }
import ./quarry { SlabNumber }

pub type App {
  pub game: Game,
  pub is_guide_open: Bool = false,
  pub is_confirming_quit: Bool = false,
  shelved: Map<SlabNumber, Frozen<Game>> = Map(),
}

// Someone who asks for a later slab has played before.
pub fn App.new(number: SlabNumber) -> App {
  App { game: Game.new(number, :nothing), is_guide_open: number == 1 }
}

// Goes this many slabs on, if there's such a slab. The one that's left is kept as it is.
pub fn App.turn_to(edit self, offset: Int) {
  sum = @game.number.checked_add(offset) else return
  number = SlabNumber.of(sum) else return
  next: Game = if @shelved.swap_remove(number) is some(kept) {
    kept
  } else {
    Game.new(number, :nothing)
  }

  left = replace(edit @game, next)
  @shelved[left.number] = Frozen.of(left)
}

// Whether quitting would lose trails on a slab that isn't explained yet.
pub fn App.has_unfinished_work(self) -> Bool {
  is_unfinished(@game) or @shelved.any((_, kept) => is_unfinished(kept))
}

fn is_unfinished(played: Game) -> Bool {
  played.tracing.linked_count() > 0 and not played.tracing.is_explained()
}

test "a slab is as it was left, when the player comes back to it" {
  var app = App.new(1)
  app.game.act(:link(:first))
  left = app.game.tracing
  app.turn_to(1)
  expect app.game.number == 2 and app.game.tracing.linked_count() == 0 and app.has_unfinished_work()
  app.turn_to(-1)
  expect app.game.tracing == left
}

test "there's no slab before the first or after the last" {
  (number, offset) = each((1, -1), (Int.max_value(), 1))
  var app = App.new(number)
  app.turn_to(offset)
  expect app.game.number == number
}
