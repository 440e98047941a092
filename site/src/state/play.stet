// The game that's being played, and the change that the player has in mind.
import ../outing { Outing }
import ../rules/advice { Advice, advise }
import ../rules/charm { Change, Charm, Syllable, changed }
import ../rules/outcome { Outcome }
import ../rules/score { stars_for }
import ../rules/series { Series }
import ./motion
import ./progress
import ./sound

pub var outing = first_outing()
pub var series = first_outing().start()
pub var had_hint = false

// The latest hint, for as long as it still applies.
pub var advice: Advice? = none

// Which syllable of the charm is being changed, and what's been picked to take its place.
pub var slot = 0
pub var picked: Syllable? = none

// The syllable that a mouse is resting on, which is tried out without being picked.
var hovered: Syllable? = none

pub live puzzle = @outing.puzzle
pub live is_solved = @puzzle?.is_solved_by(@series) else false

// The charm that Cast would say.
pub live next_charm: Charm? = charm_with(@picked)

// What the charm that's being tried out would do.
pub live forecast: Outcome? = charm_with(if @hovered is none { @picked } else { @hovered })
  .map(charm => Outcome(@series.pond, @series.now().flock, charm))

fn first_outing() -> Outing { Outing.to(:lesson(1)) else panic("there's a first lesson") }

fn charm_with(syllable: Syllable?) -> Charm? {
  changed(@series.now().charm, Change { slot: @slot, syllable: try syllable })
}

pub fn begin(next: Outing) {
  @outing = next
  @had_hint = false
  set_out(next.start())
}

pub fn set_out(start: Series) {
  @series = start
  @slot = 0
  forget_change()
  interrupt()
}

// Only one syllable may change, so moving to another forgets what was picked for this one.
pub fn choose_slot(chosen: Int) {
  if @is_solved or chosen == @slot or not (0 <= chosen < @series.now().charm.size) { return }
  @slot = chosen
  @picked = none
}

// Picking the syllable that was there already puts the charm back as it was.
pub fn pick(syllable: Syllable) {
  if @is_solved or not @series.vocabulary.has(syllable) { return }
  interrupt()
  sound.say(syllable)
  @hovered = none
  @picked = if charm_with(syllable) is none { none } else { syllable }
}

pub fn hover(syllable: Syllable?) {
  @hovered = if @is_solved { none } else { syllable }
}

pub fn cast() {
  syllable = @picked else return
  before = @series.now().flock
  if not @series.cast(Change { slot: @slot, syllable }) {
    panic("only a legal change can be picked")
  }

  forget_change()
  outcome = Outcome(@series.pond, before, @series.now().charm)
  motion.show(outcome)
  sound.cast(@series.now().charm, outcome, @is_solved)

  // The stars are saved now, in case the player leaves before the copies have landed.
  if @is_solved and @puzzle is some(solved) and @outing.place.record_name() is some(name) {
    progress.record(name, stars_for(@series.spells(), solved.par(), @had_hint))
  }
}

// Takes back every spell after the first `spells`.
pub fn rewind(spells: Int) {
  if not (0 <= spells < @series.spells()) { return }

  // Someone who starts a solved puzzle over is playing it afresh.
  if @is_solved and spells == 0 { @had_hint = false }
  @series.rewind(spells)
  interrupt()
  forget_change()
}

pub fn undo() { rewind(@series.spells() - 1) }

// If the hint is a change, it's picked, and the player only has to cast it.
pub fn ask_for_hint() {
  given = advise(@puzzle else return, @series) else return
  if given is :make(change) {
    choose_slot(change.slot)
    pick(change.syllable)
  }

  @advice = given
  @had_hint = true
}

fn forget_change() {
  @advice = none
  @picked = none
  @hovered = none
}

// Stops the sights and sounds of the last cast.
fn interrupt() {
  motion.cut_short()
  sound.hush()
}
