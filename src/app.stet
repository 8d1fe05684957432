// One sitting: the slab that's being played, the others that the player has visited, and which page
// is showing.
import ./game { Action, Game }
import ./quarry { SlabNumber }
import ./record { Bookmark, Record }
import ./shelf { Shelf }
import ./store
import ./visit { Visit }

pub type App {
  pub is_guide_open: Bool = false,
  // This is none while the shelf is closed.
  pub shelf: Shelf? = none,
  pub is_confirming_quit: Bool = false,
  current: Visit,
  others: Map<SlabNumber, Frozen<Visit>> = Map(),
  unsaved_bookmark: Bookmark? = none,
}

// The guide opens only for someone who shows no sign of having played before.
pub fn App.new(number: SlabNumber) -> App {
  current = Visit.new(number, store.load(number))
  is_guide_open = number == 1
    and current.game.notice is none
    and not store.load_all().any(kept => kept.has_progress())
  App { current, is_guide_open }
}

pub fn App.game(self) -> edit Game { @current.game }

// Saves at once if the action changes the trails or their order.
pub fn App.act(edit self, action: Action) {
  if @current.act(action) { @save() }
}

// Goes this many slabs on, if there's such a slab.
pub fn App.turn_to(edit self, offset: Int) {
  sum = @game().number.checked_add(offset) else return
  @open(SlabNumber.of(sum) else return)
}

// The slab that's left is kept as it is.
pub fn App.open(edit self, number: SlabNumber) {
  found = store.load(number)
  if number == @game().number {
    @current.come_back(found)
  } else if @others.swap_remove(number) is some(earlier) {
    @switch_to(earlier)
    @current.come_back(found)
  } else {
    @switch_to(Visit.new(number, found))
  }

  @shelf = none
  @mark_opened()
}

fn App.switch_to(edit self, take next: Visit) {
  left = replace(edit @current, next)
  @others[left.game.number] = Frozen.of(left)
}

// Each slab is listed as it would open.
pub fn App.show_shelf(edit self) {
  var records = Map.of(store.load_all(), kept => (kept.number, kept))
  for number, other in @others { records[number] = as_reopened(other, records) }
  records[@game().number] = as_reopened(@current, records)
  @shelf = Shelf.new(records.values(), @game().number)
}

fn as_reopened(take visited: Visit, records: Map<SlabNumber, Record>) -> Record {
  if records.get(visited.game.number) is some(kept) { visited.come_back(:intact(kept)) }
  visited.game.to_record(Clock.now())
}

// Makes this slab the one that the next sitting opens.
pub fn App.mark_opened(edit self) {
  @unsaved_bookmark = Bookmark { number: @game().number, opened_at: Clock.now() }
  @save()
}

// Tries to save all that isn't saved yet. What fails is left for the next try.
pub fn App.save(edit self) {
  for _, edit other in @others {
    if other.is_saved() { continue }
    var retried = copy other.value
    retried.save()
    other = Frozen.of(retried)
  }

  @current.save()
  bookmark = @unsaved_bookmark else return
  store.save_bookmark(bookmark) catch _ { return }
  @unsaved_bookmark = none
}

pub fn App.is_saved(self) -> Bool {
  @current.is_saved() and @others.all((_, other) => other.is_saved()) and @unsaved_bookmark is none
}
