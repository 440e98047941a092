// The rules and the keys.
import widgets/shortcuts
import ../state/keys
import ./sheet { Sheet }

pub view Help() {
  <Sheet title="How to play">
    <p>
      "Get a duck onto every lily pad, and none anywhere else. The poster gives the par, which is the number of spells to aim for."
    </p>
    <div class="rules">
      <Rule title="Every duck is copied" before="..D.." after=".D.D.">
        "Each syllable is a direction. "
        <i>"Wad-eek"</i>
        " replaces every duck with one to its left and one to its right."
      </Rule>
      <Rule title="Pairs vanish" before=".D.D." after="D.x.D">
        "Copies that land together cancel in pairs. A square keeps a duck only if an odd number land there."
      </Rule>
      <Rule title="Rocks take copies" before="..D#." after=".D.#.">
        "A copy that lands on a rock is lost. The bank is rock all the way around."
      </Rule>
    </div>
    <p>
      <b>"Exactly one syllable changes before each spell."</b>
      " Until you cast, white rings show where the ducks will be, and crosses show where copies won’t survive. Undo is free."
    </p>
    <p>
      "A pond has three stars: one for the flock, one for making par, and one for doing without a hint."
    </p>
    <h3>"Floods"</h3>
    <p class="topic">
      "A flood starts with a huge flock and wants five ducks or fewer. Some way of making par leaves fewer ducks with every spell. “Ponds” has 100 in each grade: a Drizzle takes two spells, a Downpour three and a Deluge four."
    </p>
    <h3>"Whispers"</h3>
    <p class="topic">
      "In the workshop, Whisper puts the syllable that you’ve picked into the charm so softly that the ducks don’t hear. No duck moves, and no spell is counted. Whisper as many as you like before the first spell, or restart to whisper again."
    </p>
    <h3>"Keys"</h3>
    <div class="keys">
      <p>
        <kbd>"1"</kbd>
        " to "
        <kbd>"5"</kbd>
        " choose a syllable. The nine keys around "
        <kbd>"S"</kbd>
        " say another in its place."
      </p>
      <shortcuts.Sheet commands={keys.general_commands}/>
    </div>
  </Sheet>
}

view Rule(title: Str, before: Str, after: Str, children: view()) {
  <div class="rule">
    <h3>{title}</h3>
    <div class="example" aria-hidden="true">
      <Strip squares={before}/>"↓"<Strip squares={after}/>
    </div>
    <p>children()</p>
  </div>
}

view Strip(squares: Str) {
  <div class="strip">
    for i, mark in squares.bytes key i {
      <span class.duck={mark == 'D'} class.rock={mark == '#'}>
        if mark == 'x' { "✕" }
      </span>
    }
  </div>
}
