// The keyboard's commands. The same list runs the keys and fills the help dialog.
import widgets/shortcuts { Command }
import ../rules/charm { Syllable, longest_charm }
import ./play
import ./workshop

pub type Action = choose(slot: Int) | say(Syllable) | cast | whisper | undo | restart | hint

// These keys lie on the keyboard as the syllables do on the compass.
const compass_keys: List<Text> = ["q", "w", "e", "a", "s", "d", "z", "x", "c"]

pub fn key_for(syllable: Syllable) -> Str { compass_keys[Int(syllable)] }

pub const general_commands: List<Command<Action>> = [
  Command { id: Action.cast, label: "Cast, with a flick of the wand", keys: "f" },
  Command { id: Action.whisper, label: "Whisper, in the workshop", keys: "g" },
  Command { id: Action.undo, label: "Undo", keys: "u" },
  Command { id: Action.restart, label: "Restart", keys: "r" },
  Command { id: Action.hint, label: "Hint", keys: "h" },
]

const commands: List<Command<Action>> = general_commands
  + [Command { id: Action.undo, label: "Undo", keys: "mod+z" }]
  + List.filled_by(longest_charm, slot => Command {
    id: Action.choose(slot),
    label: "Choose",
    keys: "{slot + 1}",
  })
  + Syllable.all.map(syllable => Command {
    id: Action.say(syllable),
    label: "Say",
    keys: key_for(syllable),
  })

var listener = shortcuts.Listener()

pub fn press(event: KeyEvent) {
  match @listener.press(event, commands) else return {
    :choose(slot) => play.choose_slot(slot)
    :say(syllable) => play.pick(syllable)
    :cast => play.cast()
    :whisper => workshop.whisper()
    :undo => play.undo()
    :restart => play.restart()
    :hint => play.ask_for_hint()
  }
}
