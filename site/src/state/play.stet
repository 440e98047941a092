// The game that's being played, and the change that the player has in mind.
import ../game { Game }
import ../outing { Outing }
import ../rules/advice { Advice }
import ../rules/charm { Change, Charm, Syllable, changed }
import ../rules/outcome { Outcome }
import ../rules/series { Series }
import ./motion
import ./progress
import ./shelf
import ./sound
import ./workshop

var game = Game(first_outing())

// The latest hint, for as long as it still applies.
pub var advice: Advice? = none

// Which syllable of the charm is being changed, and what's been picked to take its place.
pub var slot = 0
pub var picked: Syllable? = none

// The syllable that a mouse is resting on, which is tried out without being picked.
var hovered: Syllable? = none

pub live outing = @game.outing
pub live puzzle = @outing.puzzle
pub live series = @game.series
pub live had_hint = @game.had_hint
pub live is_solved = @game.is_solved()
pub live stars = @game.stars()

// The charm that Cast would say.
pub live next_charm: Charm? = charm_with(@picked)

// What that charm would do, or while nothing is picked, the one that's being tried out.
pub live forecast: Outcome? = charm_with(if @picked is none { @hovered } else { @picked })
  .map(charm => Outcome(@series.pond, @series.now().flock, charm))

fn first_outing() -> Outing { Outing.to(:lesson(1)) else panic("there's a first lesson") }

fn charm_with(syllable: Syllable?) -> Charm? {
  changed(@series.now().charm, Change { slot: @slot, syllable: try syllable })
}

pub fn begin(next: Outing) {
  @game = shelf.game_at(next)
  start_afresh()
}

// Only workshop.make calls this. It panics on a pond that has a puzzle.
pub fn set_out(start: Series) {
  @game.set_out(start)
  start_afresh()
}

fn start_afresh() {
  @slot = 0
  forget_change()
  interrupt()
}

// Only one syllable may change, so moving to another forgets what was picked for this one.
pub fn choose_slot(chosen: Int) {
  if @is_solved or chosen == @slot or not (0 <= chosen < @series.now().charm.size) { return }
  @slot = chosen
  @picked = none
}

// Picking the syllable that was there already puts the charm back as it was.
pub fn pick(syllable: Syllable) {
  if @is_solved or not @series.vocabulary.has(syllable) { return }
  interrupt()
  sound.say(syllable)
  @hovered = none
  @picked = if charm_with(syllable) is none { none } else { syllable }
}

pub fn hover(syllable: Syllable?) {
  @hovered = if @is_solved { none } else { syllable }
}

pub fn cast() {
  syllable = @picked else return
  before = @series.now().flock
  if not @game.cast(Change { slot: @slot, syllable }) { panic("only a legal change can be picked") }

  shelf.keep(@game)
  workshop.note_spell()
  forget_change()
  outcome = Outcome(@series.pond, before, @series.now().charm)
  motion.show(outcome)
  sound.cast(@series.now().charm, outcome, @is_solved)

  // The stars are saved now, in case the player leaves before the copies have landed.
  if @is_solved and @outing.place.record_name() is not none { progress.record(@game) }
}

// Only workshop.make calls this. It returns false, and leaves the syllable picked, wherever that
// can't be whispered.
pub fn whisper() -> Bool {
  syllable = @picked else return false
  if not @game.whisper(Change { slot: @slot, syllable }) { return false }

  forget_change()
  true
}

// Takes back every spell after the first `spells`.
pub fn rewind(spells: Int) {
  if not (0 <= spells < @series.spells()) { return }
  @game.rewind(spells)
  shelf.keep(@game)
  interrupt()
  forget_change()
}

pub fn undo() { rewind(@series.spells() - 1) }

pub fn restart() {
  if @series.spells() == 0 { return }
  @game.restart()
  shelf.keep(@game)
  interrupt()
  forget_change()
}

// If the hint is a change, it's picked, and the player only has to cast it.
pub fn ask_for_hint() {
  given = @game.take_hint() else return
  shelf.keep(@game)
  if given is :make(change) {
    choose_slot(change.slot)
    pick(change.syllable)
  }

  @advice = given
}

fn forget_change() {
  @advice = none
  @picked = none
  @hovered = none
}

// Stops the sights and sounds of the last cast.
fn interrupt() {
  motion.cut_short()
  sound.hush()
}
