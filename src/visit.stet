// One slab in one window: its game, and all that the window knows about its file.
import ./game { Action, Game }
import ./quarry { SlabNumber }
import ./record { Found, Record }
import ./store { Replaceable }
import ./tracing { Tracing }

pub type Visit {
  pub game: Game,
  // The last change, until it's saved. A slab that's only looked at is never saved, since another
  // window may be playing it.
  unsaved: Record? = none,
  replaceable: Replaceable = :any_trails,
}

// `found` is what was just read from the slab's file.
pub fn Visit.new(number: SlabNumber, found: Found) -> Visit {
  claim result.game.number == number
  claim result.game.has_star == (found is :intact(kept) and kept.has_star)

  // What was kept comes back exactly if it fits the slab. Otherwise the game says that it couldn't,
  // and no save may replace it.
  claim if found is :intact(kept) and kept.fits(result.game.tracing.slab) {
    result.game.tracing.trails == kept.trails and result.game.notice is none
  } else {
    found is :nothing or (result.game.notice is some(:lost(_)) and result.replaceable is :no_trails)
  }

  jumble = quarry.dig(number)
  has_star = found.has_star()
  match found.verdict(jumble) {
    :nothing => Visit { game: Game.new(number, Tracing.new(jumble), has_star) }
    :sound(account) => Visit { game: Game.new(number, account, has_star) }
    :lost(loss) => Visit {
      game: Game.new(number, Tracing.new(jumble), has_star, loss),
      replaceable: :no_trails,
    }
  }
}

// Catches up with what's now in the slab's file, which another window may have changed.
pub fn Visit.come_back(edit self, found: Found) {
  claim @game.number == (old @game).number and @unsaved == old @unsaved
  claim @game.has_star == ((old @game).has_star or (found is :intact(kept) and kept.has_star))

  // The slab is as it was left, unless other sound trails are kept and it has no unsaved change.
  claim if @unsaved is none
      and found is :intact(kept)
      and kept.fits(@game.tracing.slab)
      and kept.trails != (old @game).tracing.trails {
    @game.tracing.trails == kept.trails and @game.hint is none and not @game.can_undo()
  } else {
    @game.is_same_but_for_star(old @game)
  }

  // What can't be brought back is watched for.
  claim if @unsaved is none and @replaceable is :any_trails {
    found is :nothing or (found is :intact(kept) and kept.fits(@game.tracing.slab))
  }

  if found.has_star() { @game.give_star() }
  if @unsaved is not none { return }
  match found.verdict(@game.tracing.slab) {
    :nothing => {}
    :sound(account) => if account.trails != @game.tracing.trails {
      @game.take_up(account)
      @replaceable = :any_trails
    }
    :lost(_) => if @replaceable is :any_trails { @replaceable = :own_trails(@game.tracing.trails) }
  }
}

// Returns whether the action changed the trails or their order, which then have to be saved.
pub fn Visit.act(edit self, action: Action) -> Bool {
  before = @game.tracing.trails
  @game.act(action)
  if @game.tracing.trails == before { return false }
  @unsaved = @game.to_record(Clock.now())
  true
}

// If this fails, the change is left for the next try.
pub fn Visit.save(edit self) {
  @mark_saved(@write() catch _ { return })
}

// Does the same for a frozen visit, and doesn't copy it for a try that fails.
pub fn save_frozen(edit visited: Frozen<Visit>) {
  replaceable = visited.write() catch _ { return }
  visited.edit_value(thawed => thawed.mark_saved(replaceable))
}

// Writes any change, and returns what the next save may replace.
fn Visit.write(self) -> Replaceable {
  // What was missed is watched for until something has been set aside.
  claim if succeeds and result is :any_trails and @replaceable is not :any_trails {
    store.save returned :after_setting_aside
  }

  ours = @unsaved else return @replaceable
  match store.save(ours, @game.tracing.slab, @replaceable) {
    :in_place if @replaceable is not :any_trails => :own_trails(ours.trails)
    :in_place | :after_setting_aside => :any_trails
  }
}

fn Visit.mark_saved(edit self, take replaceable: Replaceable) {
  @unsaved = none
  @replaceable = replaceable
}

pub fn Visit.is_saved(self) -> Bool { @unsaved is none }
