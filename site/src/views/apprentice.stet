// The apprentice, who explains each pond, says the charms aloud and passes on hints.
import ../rules/advice { Advice }
import ../rules/charm { spelling }
import ../state/motion
import ../state/play

// From this many ducks up, one of them sits on the apprentice's hat.
const alarming_flock = 12

type Mood = calm | chanting | alarmed | delighted

live mood: Mood = if motion.casting is not none {
  :chanting
} else if play.is_solved {
  :delighted
} else if play.series.now().flock.count() >= alarming_flock {
  :alarmed
} else {
  :calm
}

// What's said in place of the note, if anything.
live remark: Text? = match @mood {
  :delighted => play.outing.cheer
  else => play.advice.map(in_words)
}

pub view Apprentice() {
  is_chanting = @mood == :chanting and @remark is none

  <div class="apprentice {@mood.name}">
    <div class="speech" class.advising={play.advice is not none}>
      // The note keeps its place while something else is said, so that the page doesn't jump.
      <p class="note" class.hushed={is_chanting or @remark is not none}>{play.outing.note}</p>
      <p class="remark" role="status">{@remark else ""}</p>
      if is_chanting { <p class="chant">"{spelling(play.series.now().charm)}!"</p> }
    </div>
    <Figure mood={@mood}/>
  </div>
}

fn in_words(advice: Advice) -> Text {
  match advice {
    :make(change) =>
      "The Master’s notes say to change syllable {change.slot + 1} to “{change.syllable.name}”."
    :take_back(spells) =>
      "I can’t see how to make par from here. Let’s undo {spells.with_noun("spell", "spells")}."
  }
}

view Figure(mood: Mood) {
  <svg viewBox="0 0 150 140" aria-hidden="true">
    <path fill="#5544b0" d="M26 140Q28 102 62 100Q96 102 98 140Z"/>
    <g class="arm">
      <path stroke="#c8955c" stroke-width="3.5" stroke-linecap="round" d="M112 112L132 74"/>
      <path stroke="#5544b0" stroke-width="15" stroke-linecap="round" d="M86 118L106 116"/>
      <circle fill="#f6c9a0" cx="112" cy="113" r="7"/>
      <path class="spark" fill="#fff3b0" d="M133 60l3 9 9 3-9 3-3 9-3-9-9-3 9-3Z"/>
    </g>
    <path fill="#e8703a" d="M44 104Q62 116 80 104L78 98H46Z"/>
    <ellipse fill="#a84a24" cx="62" cy="78" rx="29" ry="21"/>
    <circle fill="#f6c9a0" cx="62" cy="81" r="23"/>
    <Face mood={mood}/>
    <path fill="#6a58d0" d="M38 62Q46 28 62 12Q78 2 94 20Q80 16 76 26Q80 44 88 62Z"/>
    <path fill="#ffd84a" d="M40 54Q62 48 85 54L88 62H38Z"/>
    <ellipse fill="#5544b0" cx="62" cy="63" rx="46" ry="8" transform="rotate(-4 62 63)"/>
    <path fill="#fff3b0" d="M62 28l2 5 5 2-5 2-2 5-2-5-5-2 5-2Z"/>
    if mood == :alarmed {
      <image href="./duck.svg" x="10" y="32" width="34" height="34"/>
    }
  </svg>
}

view Face(mood: Mood) {
  <g fill="#f2a388"><circle cx="47" cy="89" r="4"/><circle cx="78" cy="89" r="4"/></g>
  <g class="features">
    match mood {
      :calm => <path d="M54 80v3M72 80v3M58 93q5 3 10 0"/>
      :chanting => <path d="M51 82h6M69 82h6M63 91a3 4 0 1 0 .1 0"/>
      :alarmed => <path d="M54 80v3M72 80v3M50 76l6-2M76 76l-6-2M56 95q3-4 7-1t7-1"/>
      :delighted => <path d="M50 83q4-6 8 0M68 83q4-6 8 0M55 91q8 10 16 0Z"/>
    }
  </g>
}
