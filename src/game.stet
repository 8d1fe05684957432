// The state of the game, and what the player can do to it. It knows nothing about the screen.
import ./cursor { Cursor }
import ./following
import ./hints { Hint }
import ./quarry { SlabNumber }
import ./record { Loss, Record }
import ./rules
import ./slab { Heading, Print, Species, Trail }
import ./tracing { End, Tracing }

// Why the player's last key did nothing.
pub type Refusal =
  | no_print
  | taken(Species)
  | not_in_a_trail
  | own_trail
  | empty_trail
  | nothing_to_undo

// What the game has to tell the player, until the next action.
pub type Notice =
  // The slab has opened fresh, though something was kept for it.
  | lost(Loss)
  | refused(Refusal)
  | followed(following.Outcome)
  // Starting over has changed the trails or their order. Doing it again doesn't end this.
  | started_over

data Snapshot { tracing: Tracing, selected: Size }

pub type Game {
  pub readonly number: SlabNumber,
  pub readonly tracing: Tracing,
  // Whether the player has ever explained this slab.
  pub readonly has_star: Bool = false,
  pub readonly cursor: Cursor,
  // The place, in the order of arrival, of the animal that's being traced.
  pub readonly selected: Size = 0,
  pub readonly notice: Notice? = none,
  // A hint stays while the cursor moves, so that the player can look around.
  pub readonly hint: Hint? = none,
  // How long the dance has been going. It only counts while the slab is explained.
  pub dance_ticks: Size = 0,
  past: List<Frozen<Snapshot>> = [],
}
  claim rules.has_one_explanation(@tracing.slab) and rules.is_crossed_edge_to_edge(@tracing.slab)
  claim @selected < @tracing.trails.size
  // The slab never changes, even by an undo.
  claim every method { @tracing.slab == old @tracing.slab }
  claim every earlier in @past {
    earlier.tracing.slab == @tracing.slab and earlier.selected < earlier.tracing.trails.size
  }
  // Starting over can be taken back for as long as the game says so.
  claim if @notice is some(:started_over) { @past.size > 0 }
  // Nothing takes a star away.
  claim every method {
    if old @has_star { @has_star }
  }
  // A hint that's showing is the one for the trails and the animal as they are now.
  claim if @hint is some(shown) { shown == hints.hint(@tracing, @selected) }
  // The two share the rows for messages, so neither may hide the other.
  claim @notice is none or @hint is none

// `loss` says why the slab opens fresh, if something was kept for it.
pub fn Game.new(
  number: SlabNumber,
  take account: Tracing,
  has_star: Bool = false,
  loss: Loss? = none,
) -> Game {
  proved require rules.has_one_explanation(account.slab)
    and rules.is_crossed_edge_to_edge(account.slab)

  cursor = Cursor.on(account.slab, account.slab.prints[0])
  Game {
    number,
    tracing: account,
    has_star,
    cursor,
    notice: loss.map(reason => Notice.lost(reason)),
  }
}

// Goes on from another window's trails and order, with the same cursor and the same animal chosen.
pub fn Game.take_up(edit self, take account: Tracing) {
  proved require account.slab == @tracing.slab

  selected = account.trails.find_where(trail => trail.animal == @trail().animal)
    else panic("both have the slab's animals")
  self = Game { number: @number, tracing: account, has_star: @has_star, cursor: @cursor, selected }
}

// This is for a star that another window has earned.
pub fn Game.give_star(edit self) { @has_star = true }

pub spec fn Game.is_same_but_for_star(self, other: Game) -> Bool {
  self == Game { ..other, has_star: @has_star }
}

pub fn Game.to_record(self, changed_at: Moment) -> Record {
  claim result.number == @number and result.trails == @tracing.trails
  claim result.has_star == @has_star and result.fits(@tracing.slab)

  Record {
    number: @number,
    print_count: @tracing.slab.prints.size,
    trails: @tracing.trails,
    has_star: @has_star,
    changed_at,
  }
}

pub fn Game.trail(self) -> read Trail { @tracing.trails[@selected] }

pub fn Game.print_at_cursor(self) -> Print? { @cursor.print(@tracing.slab) }

pub fn Game.can_undo(self) -> Bool { not @past.is_empty() }

pub fn Game.is_started_over(self) -> Bool { @notice is some(:started_over) }

pub type Action =
  | move(Heading)
  // Selects the animal that's this many places later, going round at the ends.
  | select_later(Int)
  | link(End)
  // Carries the selected trail on by its gait.
  | follow
  | unlink_last
  | cut
  | take_trail
  // Moves the selected animal this many places later in the order of arrival.
  | arrive_later(Int)
  // Frees every print, and puts the animals in their first order.
  | start_over
  | undo
  | hint

pub fn Game.act(edit self, action: Action) {
  claim @has_star == (old @has_star or rules.is_explanation(@tracing.trails, @tracing.slab))

  // Following carries on the selected trail and no other, and gives a true reason for stopping.
  claim if action is :follow {
    following.is_followed((old self).trail(), @trail(), @tracing.slab.prints)
      and @notice is some(:followed(outcome))
      and following.is_true(outcome.stop, @tracing, @selected)
      and @selected == old @selected
      and every other in 0..@tracing.trails.size {
        other == @selected or @tracing.trails[other] == (old @tracing).trails[other]
      }
  }

  // Following adds one thing to undo, or nothing if it links nothing.
  claim if action is :follow {
    if @tracing == old @tracing {
      @past == old @past
    } else {
      @past.size == (old @past).size + 1 and @past[@past.size - 1].tracing == old @tracing
    }
  }

  claim if action is :undo and (old @past).last() is some(earlier) { @tracing == earlier.tracing }
  claim @is_started_over()
    == (action is :start_over and (@tracing != old @tracing or (old self).is_started_over()))

  before = Snapshot { tracing: @tracing, selected: @selected }
  was_started_over = @is_started_over()
  @dance_ticks = 0
  @apply(action) catch refusal { @notice = :refused(refusal) }

  is_changed = @tracing != before.tracing
  if is_changed and action is not :undo { @past.push(Frozen.of(before)) }
  if action is :start_over and (is_changed or was_started_over) { @notice = :started_over }
  if @tracing.is_explained() { @has_star = true }
}

// A hint or a notice has to end before what it speaks of changes. That's done once, here, and the
// helpers that change trails are given just those, so that Game's claims don't concern them.
fn Game.apply(edit self, action: Action) {
  @notice = none
  if action is not :move(_) { @hint = none }

  match action {
    :move(heading) => @cursor = @cursor.moved(@tracing.slab, heading)
    :select_later(places) => {
      @selected = (@selected + places).floor_mod(@tracing.trails.size)
      @go_to_trail_end()
    }
    :link(end) => link(edit @tracing, @selected, end, @cursor)
    :follow => {
      outcome = following.follow(edit @tracing, @selected)
      @notice = :followed(outcome)
      @go_to_stop(outcome)
    }
    :unlink_last => {
      unlink_last(edit @tracing, @selected)
      @go_to_trail_end()
    }
    :cut => cut(edit @tracing, @cursor)
    :take_trail => take_trail(edit @tracing, @selected, @cursor)
    :arrive_later(places) => if 0 <= @selected + places < @tracing.trails.size {
      @tracing.swap_arrivals(@selected, @selected + places)
      @selected += places
    }
    :start_over => {
      @tracing = Tracing.new(@tracing.slab)
      @selected = 0
    }
    :undo => {
      last = @past.pop() else fail Refusal.nothing_to_undo
      @tracing = last.tracing
      @selected = last.selected
    }
    :hint => {
      hint = hints.hint(@tracing, @selected)
      if hint.subject(@tracing.trails) is some(print) { @go_to(print) }
      @hint = hint
    }
  }
}

fn Game.go_to(edit self, print: Print) { @cursor = Cursor.on(@tracing.slab, print) }

fn Game.go_to_trail_end(edit self) {
  if @trail().prints.last() is some(last) { @go_to(last) }
}

fn Game.go_to_stop(edit self, outcome: following.Outcome) {
  if outcome.stop is :two_fit(top) {
    @go_to(top)
  } else if outcome.linked_count > 0 {
    @go_to_trail_end()
  }
}

fn link(edit account: Tracing, place: Size, end: End, at: Cursor) {
  print = at.print(account.slab) else fail Refusal.no_print
  if account.owner(print) is some(owner) {
    fail Refusal.taken(account.trails[owner.place].animal.species)
  }

  _ = account.link(place, end, print)
}

fn unlink_last(edit account: Tracing, place: Size) {
  size = account.trails[place].prints.size
  if size == 0 { fail Refusal.empty_trail }
  account.trim(place, 0, size - 1)
}

fn owner_at(account: Tracing, at: Cursor) -> tracing.Owner {
  print = at.print(account.slab) else fail Refusal.no_print
  account.owner(print) else fail Refusal.not_in_a_trail
}

// Frees the print at the cursor and those after it. A trail's first print comes off alone, since it
// may have just been linked there by mistake.
fn cut(edit account: Tracing, at: Cursor) {
  owner = owner_at(account, at)
  if owner.at == 0 {
    account.trim(owner.place, 1, account.trails[owner.place].prints.size)
  } else {
    account.trim(owner.place, 0, owner.at)
  }
}

fn take_trail(edit account: Tracing, place: Size, at: Cursor) {
  owner = owner_at(account, at)
  if owner.place == place { fail Refusal.own_trail }
  account.swap_trails(place, owner.place)
}

// A hint's words for "this print" and "here" mean the one that it took the cursor to. Returns that
// print if the cursor has left it since, so that it can be marked.
pub fn Game.marked_print(self) -> Print? {
  shown = try @hint
  if shown is not :bad_print(_, _, _) | :misplaced(_) { return none }
  subject = shown.subject(@tracing.trails)
  if @print_at_cursor() == subject { none } else { subject }
}

// Why the hint that's showing has crossed out this print, if it has.
pub fn Game.objection_to(self, print: Print) -> hints.Objection? {
  some(:next_print(crossed)) = @hint else return none
  crossed.first_where(out => out.print == print)?.objection
}
