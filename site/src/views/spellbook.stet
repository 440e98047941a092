// The spells that have been cast so far, and the ways to take them back.
import icons { Icon }
import ../rules/charm { change_between, spelling }
import ../rules/series { Step }
import ../state/play
import ../state/taps

pub view Spellbook() {
  live spells = play.series.spells()

  <div class="spellbook">
    <div class="row">
      if play.puzzle?.par() is some(par) {
        <h3 class.over={@spells > par}>"Spells: {@spells} of {par}"</h3>
      } else {
        <h3>"Spells: {@spells}"</h3>
      }
      <button
        class="ghost small end"
        disabled={@spells == 0}
        on.click={if not taps.is_repeat(event) { play.undo() }}
      >
        <Icon name={icons.undo_2}/>"Undo"
      </button>
      <button
        class="ghost small"
        disabled={@spells == 0}
        on.click={if not taps.is_repeat(event) { play.restart() }}
      >
        <Icon name={icons.rotate_ccw}/>"Restart"
      </button>
    </div>
    <ol follow={@spells} tabindex="-1">
      for number, step in play.series.steps key number {
        <Entry number={number} step={step} before={play.series.steps.get(number - 1)}/>
      }
    </ol>
  </div>
}

view Entry(number: Int, step: Step, before: read Step?) {
  changed_slot = before.map(earlier => change_between(earlier.charm, step.charm).slot)
  ducks = step.flock.count().with_noun("duck", "ducks")
  moment = if number == 0 { "the start" } else { "spell {number}" }

  <li>
    <button
      class="plain"
      aria-label="Go back to {moment}: {spelling(step.charm)}, {ducks}"
      on.click={
        if taps.is_repeat(event) { return }
        if number == 0 { play.restart() } else { play.rewind(number) }
      }
    >
      <span class="ordinal">
        if number == 0 { "·" } else { "{number}" }
      </span>
      <span class="words">
        for slot, syllable in step.charm key slot {
          if slot > 0 { "-" }
          <span class="tint-{slot}" class.changed={changed_slot == slot}>{syllable.name}</span>
        }
      </span>
      <span class="ducks">{ducks}</span>
    </button>
  </li>
}
