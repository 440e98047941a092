// The controls for changing one syllable of the charm, and casting or whispering it.
import icons { Icon }
import ../rules/charm { Syllable }
import ../state/keys
import ../state/play
import ../state/taps
import ../state/workshop
import ./arrow { Arrow }

pub view CharmPanel() {
  live charm = play.next_charm else play.series.now().charm

  <div class="charm">
    <h3><span class="step">"1"</span>"Choose one syllable"</h3>
    <div class="tiles" role="group" aria-label="The charm">
      for slot, syllable in @charm key slot { <Tile slot={slot} syllable={syllable}/> }
    </div>
    <h3><span class="step">"2"</span>"Say another in its place"</h3>
    <div class="compass tint-{play.slot}" role="group" aria-label="Syllables">
      for syllable in Syllable.all {
        if play.series.vocabulary.has(syllable) {
          <Choice syllable={syllable} charm={@charm}/>
        } else {
          <span class="unknown"></span>
        }
      }
    </div>
    <div class="actions">
      <button
        id="cast"
        class="primary cast"
        disabled={play.next_charm is none}
        on.click={cast(event)}
      >
        <Icon name={icons.wand_sparkles}/>"Cast"
      </button>
      if play.puzzle is not none {
        <button
          class="hint"
          disabled={play.is_solved}
          on.click={if not taps.is_repeat(event) { play.ask_for_hint() }}
        >
          <Icon name={icons.lightbulb}/>"Hint"
        </button>
      } else {
        <button class="whisper" disabled={not workshop.can_whisper} on.click={workshop.whisper()}>
          <Icon name={icons.feather}/>"Whisper"
        </button>
      }
    </div>
  </div>
}

// Casting disables the button, so the focus goes back to where the next change begins.
fn cast(event: PointerEvent) {
  play.cast()
  if play.is_solved { taps.guard_spot(event) } else { Window.focus("tile-{play.slot}") }
}

view Tile(slot: Int, syllable: Syllable) {
  is_chosen = slot == play.slot

  <button
    id="tile-{slot}"
    class="plain tile tint-{slot}"
    aria-label="Syllable {slot + 1}: {syllable.name}"
    aria-pressed={is_chosen}
    disabled={play.is_solved}
    on.click={play.choose_slot(slot)}
  >
    <Arrow syllable={syllable}/>
    {syllable.name}
    if is_chosen and play.picked is not none { <del>{play.series.now().charm[slot].name}</del> }
  </button>
}

// The dots show which syllables of the charm land here, so the compass is also a picture of the
// pattern that each duck will be copied in.
view Choice(syllable: Syllable, charm: [Syllable]) {
  <button
    class="plain choice"
    aria-label="Say {syllable.name}, {syllable.heading}"
    aria-pressed={charm.get(play.slot) == syllable}
    disabled={play.is_solved}
    on.click={play.pick(syllable)}
    on.pointerenter={if not event.touch { play.hover(syllable) }}
    on.pointerleave={play.hover(none)}
  >
    <Arrow syllable={syllable}/>
    {syllable.name}
    <span class="key">{keys.key_for(syllable)}</span>
    <span class="dots">
      for slot, said in charm key slot {
        if said == syllable { <i class="tint-{slot}"></i> }
      }
    </span>
  </button>
}
