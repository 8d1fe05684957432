// One sitting: the slab that's being played, the others that the player has visited, and which page
// is showing.
import ./game { Action, Game }
import ./quarry { SlabNumber }
import ./record { Bookmark, Record }
import ./shelf { Shelf }
import ./store
import ./visit { Visit }

pub type App {
  pub is_guide_open: Bool = false,
  // This is none while the shelf is closed.
  pub shelf: Shelf? = none,
  pub is_confirming_quit: Bool = false,
  current: Visit,
  others: Map<SlabNumber, Frozen<Visit>> = Map(),
  // The others that aren't saved, so that no key has to look through them all.
  to_retry: Set<SlabNumber> = Set(),
  unsaved_bookmark: Bookmark? = none,
}
  claim every number, other in @others { other.is_saved() or @to_retry.has(number) }

// The guide opens only for someone who shows no sign of having played before.
pub fn App.new(number: SlabNumber) -> App {
  current = Visit.new(number, store.load(number))
  is_guide_open = number == 1
    and current.game.notice is none
    and not store.load_all().any(kept => kept.has_progress())
  App { current, is_guide_open }
}

pub fn App.game(self) -> edit Game { @current.game }

// Saves at once if the action changes the trails or their order.
pub fn App.act(edit self, action: Action) {
  if @current.act(action) { @save() }
}

// Goes this many slabs on, if there's such a slab.
pub fn App.turn_to(edit self, offset: Int) {
  sum = @game().number.checked_add(offset) else return
  @open(SlabNumber.of(sum) else return)
}

// The slab that's left is kept as it is.
pub fn App.open(edit self, number: SlabNumber) {
  found = store.load(number)
  if number == @game().number {
    @current.come_back(found)
  } else if @others.swap_remove(number) is some(earlier) {
    _ = @to_retry.swap_remove(number)
    @switch_to(earlier)
    @current.come_back(found)
  } else {
    @switch_to(Visit.new(number, found))
  }

  @shelf = none
  @mark_opened()
}

fn App.switch_to(edit self, take next: Visit) {
  left = replace(edit @current, next)
  if not left.is_saved() { @to_retry.add(left.game.number) }
  @others[left.game.number] = Frozen.of(left)
}

// Each slab is listed as it would open.
pub fn App.show_shelf(edit self) {
  var records = Map.of(store.load_all(), kept => (kept.number, kept))
  for number, other in @others { records[number] = as_reopened(other, records) }
  records[@game().number] = as_reopened(@current, records)
  @shelf = Shelf.new(records.values(), @game().number)
}

fn as_reopened(visited: Visit, records: Map<SlabNumber, Record>) -> Record {
  kept = records.get(visited.game.number) else return visited.game.to_record(Clock.now())
  var reopened = copy visited
  reopened.come_back(:intact(kept))
  reopened.game.to_record(Clock.now())
}

// Makes this slab the one that the next sitting opens.
pub fn App.mark_opened(edit self) {
  @unsaved_bookmark = Bookmark { number: @game().number, opened_at: Clock.now() }
  @save()
}

// Tries to save all that isn't saved yet. What fails is left for the next try.
pub fn App.save(edit self) {
  for number in @to_retry.keys() {
    visit.save_frozen(edit @others[number])
    if @others[number].is_saved() { _ = @to_retry.swap_remove(number) }
  }

  @current.save()

  bookmark = @unsaved_bookmark else return
  store.save_bookmark(bookmark) catch _ { return }
  @unsaved_bookmark = none
}

pub fn App.is_saved(self) -> Bool {
  @current.is_saved() and @to_retry.is_empty() and @unsaved_bookmark is none
}
