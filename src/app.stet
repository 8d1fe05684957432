// One sitting: the slab that's being played, the others that the player has visited, and what's
// still to be saved of them.
import ./game { Action, Game }
import ./quarry { SlabNumber }
import ./record { Bookmark, Record }
import ./shelf { Shelf }
import ./slab { Slab }
import ./store { Missed }

data Change { kept: Record, jumble: Slab }

pub type App {
  pub game: Game,
  pub is_guide_open: Bool = false,
  // This is none while the shelf is closed.
  pub shelf: Shelf? = none,
  pub is_confirming_quit: Bool = false,
  visited: Map<SlabNumber, Frozen<Game>> = Map(),
  // Only a slab that has been changed is saved, since another window may be playing the others.
  unsaved: Map<SlabNumber, Frozen<Change>> = Map(),
  unsaved_bookmark: Bookmark? = none,
  // The slabs that couldn't be brought back, until what was kept for them has been set aside.
  missed: Map<SlabNumber, Missed> = Map(),
}

// The guide opens only for someone who shows no sign of having played before.
pub fn App.new(number: SlabNumber) -> App {
  var missed = Map<SlabNumber, Missed>()
  first = load(number, edit missed)
  is_guide_open =
    number == 1 and first.loss is none and not store.load_all().any(kept => kept.has_progress())
  App { game: first, is_guide_open, missed }
}

fn load(number: SlabNumber, edit missed: Map<SlabNumber, Missed>) -> Game {
  opened = Game.new(number, store.load(number))
  if opened.loss is not none { missed[number] = Missed {} }
  opened
}

// Saves at once if the action changes the trails or their order.
pub fn App.act(edit self, action: Action) {
  before = @game.tracing.trails
  @game.act(action)
  if @game.tracing.trails != before {
    change = Change { kept: @game.to_record(Clock.now()), jumble: @game.tracing.slab }
    @unsaved[@game.number] = Frozen.of(change)
    @save()
  }
}

// Goes this many slabs on, if there's such a slab.
pub fn App.turn_to(edit self, offset: Int) {
  sum = @game.number.checked_add(offset) else return
  @open(SlabNumber.of(sum) else return)
}

// The slab that's left is kept as it is.
pub fn App.open(edit self, number: SlabNumber) {
  if number != @game.number {
    next: Game = if @visited.swap_remove(number) is some(kept) {
      kept
    } else {
      load(number, edit @missed)
    }

    left = replace(edit @game, next)
    @visited[left.number] = Frozen.of(left)
  }

  @shelf = none
  @mark_opened()
}

// A slab that has been opened in this sitting is listed as it stands here, saved or not.
pub fn App.show_shelf(edit self) {
  now = Clock.now()
  others = store.load_all() + @visited.map((_, kept) => kept.to_record(now))
  @shelf = Shelf.new(others, @game.to_record(now))
}

// Makes this slab the one that the next sitting opens.
pub fn App.mark_opened(edit self) {
  @unsaved_bookmark = Bookmark { number: @game.number, opened_at: Clock.now() }
  @save()
}

// Tries to save all that isn't saved yet. What fails is left for the next try.
pub fn App.save(edit self) {
  for change in @unsaved.values() {
    number = change.kept.number
    match store.save(change.kept, change.jumble, @missed.get(number)) catch _ { continue } {
      some(still) => @missed[number] = still
      none => _ = @missed.swap_remove(number)
    }

    _ = @unsaved.swap_remove(number)
  }

  bookmark = @unsaved_bookmark else return
  store.save_bookmark(bookmark) catch _ { return }
  @unsaved_bookmark = none
}

pub fn App.is_saved(self) -> Bool { @unsaved.is_empty() and @unsaved_bookmark is none }
