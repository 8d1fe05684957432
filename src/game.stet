// The state of the game, and what the player can do to it. It knows nothing about the screen.
import ./cursor { Cursor }
import ./following
import ./hints { Hint }
import ./order
import ./quarry { SlabNumber }
import ./record { Loss, Record }
import ./rules
import ./slab { Heading, Print, Species, Trail }
import ./tracing { End, Tracing }

// Why the player's last key did nothing.
pub type Refusal =
  | no_print
  | taken(Species)
  | not_in_a_trail
  | own_trail
  | empty_trail
  | nothing_to_undo

// What the game has to tell the player, until the next action.
pub type Notice =
  // The slab has opened fresh, though something was kept for it.
  | lost(Loss)
  | refused(Refusal)
  | followed(following.Outcome)
  // Starting over has changed the trails or their order. Doing it again doesn't end this.
  | started_over

data Snapshot { tracing: Tracing, selected: Size }

pub type Game {
  pub readonly number: SlabNumber,
  pub readonly tracing: Tracing,
  // Whether the player has ever explained this slab.
  pub readonly has_star: Bool = false,
  pub readonly cursor: Cursor,
  // The place, in the order of arrival, of the animal that's being traced.
  pub readonly selected: Size = 0,
  pub readonly notice: Notice? = none,
  // A hint stays while the cursor moves, so that the player can look around.
  pub readonly hint: Hint? = none,
  // How long the dance has been going. It only counts while the slab is explained.
  pub dance_ticks: Size = 0,
  past: List<Frozen<Snapshot>> = [],
}
  claim rules.has_one_explanation(@tracing.slab) and rules.is_crossed_edge_to_edge(@tracing.slab)
  claim @selected < @tracing.trails.size
  // The slab never changes, even by an undo.
  claim every method { @tracing.slab == old @tracing.slab }
  claim every earlier in @past {
    earlier.tracing.slab == @tracing.slab and earlier.selected < earlier.tracing.trails.size
  }
  // Starting over can be taken back for as long as the game says so.
  claim if @notice is some(:started_over) { @past.size > 0 }
  // Nothing takes a star away.
  claim every method {
    if old @has_star { @has_star }
  }
  // A hint that's showing is the one for the trails and the animal as they are now.
  claim if @hint is some(shown) { shown == hints.hint(@tracing, @selected) }
  // The two share the rows for messages, so neither may hide the other.
  claim @notice is none or @hint is none

// `loss` says why the slab opens fresh, if something was kept for it.
pub fn Game.new(
  number: SlabNumber,
  take account: Tracing,
  has_star: Bool = false,
  loss: Loss? = none,
) -> Game {
  proved require rules.has_one_explanation(account.slab)
    and rules.is_crossed_edge_to_edge(account.slab)

  cursor = Cursor.on(account.slab, account.slab.prints[0])
  Game {
    number,
    tracing: account,
    has_star,
    cursor,
    notice: loss.map(reason => Notice.lost(reason)),
  }
}

// Goes on from another window's trails and order, with the same cursor and the same animal chosen.
pub fn Game.take_up(edit self, take account: Tracing) {
  proved require account.slab == @tracing.slab

  selected = account.trails.find_where(trail => trail.animal == @trail().animal)
    else panic("both have the slab's animals")
  self = Game { number: @number, tracing: account, has_star: @has_star, cursor: @cursor, selected }
}

// This is for a star that another window has earned.
pub fn Game.give_star(edit self) { @has_star = true }

pub spec fn Game.is_same_but_for_star(self, other: Game) -> Bool {
  self == Game { ..other, has_star: @has_star }
}

pub fn Game.to_record(self, changed_at: Moment) -> Record {
  claim result.number == @number and result.trails == @tracing.trails
  claim result.has_star == @has_star and result.fits(@tracing.slab)

  Record {
    number: @number,
    print_count: @tracing.slab.prints.size,
    trails: @tracing.trails,
    has_star: @has_star,
    changed_at,
  }
}

pub fn Game.trail(self) -> read Trail { @tracing.trails[@selected] }

pub fn Game.print_at_cursor(self) -> Print? { @cursor.print(@tracing.slab) }

pub fn Game.can_undo(self) -> Bool { not @past.is_empty() }

pub fn Game.is_started_over(self) -> Bool { @notice is some(:started_over) }

pub type Action =
  | move(Heading)
  // Selects the animal that's this many places later, going round at the ends.
  | select_later(Int)
  | link(End)
  // Carries the selected trail on by its gait.
  | follow
  | unlink_last
  | cut
  | take_trail
  // Moves the selected animal this many places later in the order of arrival.
  | arrive_later(Int)
  // Frees every print, and puts the animals in their first order.
  | start_over
  | undo
  | hint

pub fn Game.act(edit self, action: Action) {
  claim @has_star == (old @has_star or rules.is_explanation(@tracing.trails, @tracing.slab))

  // Following carries on the selected trail and no other, and gives a true reason for stopping.
  claim if action is :follow {
    following.is_followed((old self).trail(), @trail(), @tracing.slab.prints)
      and @notice is some(:followed(outcome))
      and following.is_true(outcome.stop, @tracing, @selected)
      and @selected == old @selected
      and every other in 0..@tracing.trails.size {
        other == @selected or @tracing.trails[other] == (old @tracing).trails[other]
      }
  }

  // Following adds one thing to undo, or nothing if it links nothing.
  claim if action is :follow {
    if @tracing == old @tracing {
      @past == old @past
    } else {
      @past.size == (old @past).size + 1 and @past[@past.size - 1].tracing == old @tracing
    }
  }

  claim if action is :undo and (old @past).last() is some(earlier) { @tracing == earlier.tracing }
  claim @is_started_over()
    == (action is :start_over and (@tracing != old @tracing or (old self).is_started_over()))

  before = Snapshot { tracing: @tracing, selected: @selected }
  was_started_over = @is_started_over()
  @notice = none
  @dance_ticks = 0
  if action is not :move(_) { @hint = none }
  @apply(action) catch refusal { @notice = :refused(refusal) }

  is_changed = @tracing != before.tracing
  if is_changed and action is not :undo { @past.push(Frozen.of(before)) }
  if action is :start_over and (is_changed or was_started_over) { @notice = :started_over }
  if @tracing.is_explained() { @has_star = true }
}

fn Game.apply(edit self, action: Action) {
  proved require action is :move(_) or @hint is none
  proved require @notice is none

  match action {
    :move(heading) => @cursor = @cursor.moved(@tracing.slab, heading)
    :select_later(places) => {
      @selected = (@selected + places).floor_mod(@tracing.trails.size)
      @go_to_trail_end()
    }
    :link(end) => @link(end)
    :follow => @follow()
    :unlink_last => @unlink_last()
    :cut => @cut()
    :take_trail => @take_trail()
    :arrive_later(places) => @arrive_at(@selected + places)
    :start_over => @start_over()
    :undo => @undo()
    :hint => @give_hint()
  }
}

fn Game.go_to_trail_end(edit self) {
  if @trail().prints.last() is some(last) { @cursor = Cursor.on(@tracing.slab, last) }
}

fn Game.link(edit self, end: End) {
  proved require @hint is none

  print = @print_at_cursor() else fail Refusal.no_print
  if @tracing.owner(print) is some(owner) {
    fail Refusal.taken(@tracing.trails[owner.place].animal.species)
  }

  _ = @tracing.link(@selected, end, print)
}

fn Game.follow(edit self) {
  proved require @hint is none

  outcome = following.follow(edit @tracing, @selected)
  @notice = :followed(outcome)
  if outcome.stop is :two_fit(top) {
    @cursor = Cursor.on(@tracing.slab, top)
  } else if outcome.linked_count > 0 {
    @go_to_trail_end()
  }
}

fn Game.unlink_last(edit self) {
  proved require @hint is none

  size = @trail().prints.size
  if size == 0 { fail Refusal.empty_trail }
  @tracing.trim(@selected, 0, size - 1)
  @go_to_trail_end()
}

fn Game.owner_at_cursor(self) -> tracing.Owner {
  print = @print_at_cursor() else fail Refusal.no_print
  @tracing.owner(print) else fail Refusal.not_in_a_trail
}

// Frees the print at the cursor and those after it. A trail's first print comes off alone, since it
// may have just been linked there by mistake.
fn Game.cut(edit self) {
  proved require @hint is none

  owner = @owner_at_cursor()
  if owner.at == 0 {
    @tracing.trim(owner.place, 1, @tracing.trails[owner.place].prints.size)
  } else {
    @tracing.trim(owner.place, 0, owner.at)
  }
}

fn Game.take_trail(edit self) {
  proved require @hint is none

  owner = @owner_at_cursor()
  if owner.place == @selected { fail Refusal.own_trail }
  @tracing.swap_trails(@selected, owner.place)
}

fn Game.arrive_at(edit self, place: Int) {
  proved require @hint is none

  if 0 <= place < @tracing.trails.size {
    @tracing.swap_arrivals(@selected, place)
    @selected = place
  }
}

fn Game.start_over(edit self) {
  proved require @hint is none

  @tracing = Tracing.new(@tracing.slab)
  @selected = 0
}

fn Game.undo(edit self) {
  proved require @hint is none and @notice is none

  last = @past.pop() else fail Refusal.nothing_to_undo
  @tracing = last.tracing
  @selected = last.selected
}

// If the hint is about one print, the cursor goes there.
fn Game.give_hint(edit self) {
  hint = hints.hint(@tracing, @selected)
  trails = @tracing.trails
  subject: Print? = match hint {
    :bad_print(place, at, _) => trails[place].prints[at]
    :circle(places) => order.stamp(trails[places[0]], trails[places[1]])
    :too_long(place) => trails[place].prints.last()
    :misplaced(pair) => pair.top
    :not_begun | :next_print(_) | :finished => none
  }

  if subject is some(print) { @cursor = Cursor.on(@tracing.slab, print) }
  @hint = hint
}

// A hint's words for "this print" and "here" mean the one that it took the cursor to. Returns that
// print if the cursor has left it since, so that it can be marked.
pub fn Game.marked_print(self) -> Print? {
  subject = match try @hint {
    :bad_print(place, at, _) => @tracing.trails[place].prints[at]
    :misplaced(pair) => pair.top
    :circle(_) | :too_long(_) | :not_begun | :next_print(_) | :finished => return none
  }

  if @print_at_cursor() == subject { none } else { subject }
}

// Why the hint that's showing has crossed out this print, if it has.
pub fn Game.objection_to(self, print: Print) -> hints.Objection? {
  some(:next_print(crossed)) = @hint else return none
  crossed.first_where(out => out.print == print)?.objection
}
