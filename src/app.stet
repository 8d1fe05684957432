// One sitting: the slab that's being played, the others that the player has visited, and what's
// still to be saved of them.
import ./game { Action, Game }
import ./quarry { SlabNumber }
import ./record { Bookmark, Found, Record }
import ./shelf { Shelf }
import ./slab { Slab }
import ./store { Replaceable }

data Change { kept: Record, jumble: Slab }

pub type App {
  pub game: Game,
  pub is_guide_open: Bool = false,
  // This is none while the shelf is closed.
  pub shelf: Shelf? = none,
  pub is_confirming_quit: Bool = false,
  visited: Map<SlabNumber, Frozen<Game>> = Map(),
  // Only a slab that has been changed is saved, since another window may be playing the others.
  unsaved: Map<SlabNumber, Frozen<Change>> = Map(),
  unsaved_bookmark: Bookmark? = none,
  // The slabs that couldn't be brought back, until what was kept for them is shown or set aside.
  missed: Map<SlabNumber, Replaceable> = Map(),
}

// The guide opens only for someone who shows no sign of having played before.
pub fn App.new(number: SlabNumber) -> App {
  found = store.load(number)
  first = Game.new(number, found)
  is_guide_open =
    number == 1 and first.loss is none and not store.load_all().any(kept => kept.has_progress())
  var app = App { game: first, is_guide_open }
  app.take_in(found)
  app
}

// Squares the slab that has just been opened with what was found in its file.
fn App.take_in(edit self, found: Found) {
  // Sound trails are the ones that are shown, and any others are marked to be set aside.
  claim if not @unsaved.has(@game.number) {
    if found is :intact(kept) and kept.fits(@game.tracing.slab) {
      @game.tracing.trails == kept.trails
    } else {
      found is :nothing or @missed.has(@game.number)
    }
  }

  (number, shown) = (@game.number, @game.tracing.trails)
  if found is :intact(kept) { @game.catch_up(kept, @unsaved.has(number)) }
  is_sound = found is :intact(kept) and kept.tracing_on(@game.tracing.slab) is not none
  if @game.tracing.trails != shown {
    _ = @missed.swap_remove(number)
  } else if not (is_sound or found is :nothing or @unsaved.has(number) or @missed.has(number)) {
    @missed[number] = if @game.loss is none { :own_trails(shown) } else { :no_trails }
  }
}

// Saves at once if the action changes the trails or their order.
pub fn App.act(edit self, action: Action) {
  before = @game.tracing.trails
  @game.act(action)
  if @game.tracing.trails != before {
    change = Change { kept: @game.to_record(Clock.now()), jumble: @game.tracing.slab }
    @unsaved[@game.number] = Frozen.of(change)
    @save()
  }
}

// Goes this many slabs on, if there's such a slab.
pub fn App.turn_to(edit self, offset: Int) {
  sum = @game.number.checked_add(offset) else return
  @open(SlabNumber.of(sum) else return)
}

// The slab that's left is kept as it is.
pub fn App.open(edit self, number: SlabNumber) {
  found = store.load(number)
  if number != @game.number {
    next: Game = if @visited.swap_remove(number) is some(kept) {
      kept
    } else {
      Game.new(number, found)
    }

    left = replace(edit @game, next)
    @visited[left.number] = Frozen.of(left)
  }

  @take_in(found)
  @shelf = none
  @mark_opened()
}

// Each slab is listed as it would open.
pub fn App.show_shelf(edit self) {
  var records = Map.of(store.load_all(), kept => (kept.number, kept))
  for number, left in @visited { records[number] = @as_reopened(left, records) }
  records[@game.number] = @as_reopened(@game, records)
  @shelf = Shelf.new(records.values(), @game.number)
}

fn App.as_reopened(self, take left: Game, records: Map<SlabNumber, Record>) -> Record {
  if records.get(left.number) is some(kept) { left.catch_up(kept, @unsaved.has(left.number)) }
  left.to_record(Clock.now())
}

// Makes this slab the one that the next sitting opens.
pub fn App.mark_opened(edit self) {
  @unsaved_bookmark = Bookmark { number: @game.number, opened_at: Clock.now() }
  @save()
}

// Tries to save all that isn't saved yet. What fails is left for the next try.
pub fn App.save(edit self) {
  for change in @unsaved.values() {
    number = change.kept.number
    replaceable: Replaceable = @missed.get(number) else :any_trails
    match store.save(change.kept, change.jumble, replaceable) catch _ { continue } {
      :in_place => if @missed.has(number) { @missed[number] = :own_trails(change.kept.trails) }
      :after_setting_aside => _ = @missed.swap_remove(number)
    }

    _ = @unsaved.swap_remove(number)
  }

  bookmark = @unsaved_bookmark else return
  store.save_bookmark(bookmark) catch _ { return }
  @unsaved_bookmark = none
}

pub fn App.is_saved(self) -> Bool { @unsaved.is_empty() and @unsaved_bookmark is none }
