// The game's sounds, which are all synthesized.
import browser
import storage
import ../paint/casting { reckoning }
import ../rules/charm { Syllable }
import ../rules/outcome { Outcome }
import ./motion { cast_length }

live setting = storage.slot("too-many-ducks.sound", true)

pub live is_on = @setting.value

// A browser allows sound only after a click or a key press, so this is made for the first note.
var audio: AudioContext? = none

pub fn toggle() {
  @setting.set(not @is_on)
  quack()
}

// The notes are from one pentatonic scale, so every charm makes a tune. Up is higher.
table pitch(syllable: Syllable) -> F64 {
  :glub  => 261.63
  :sop   => 293.66
  :dab   => 329.63
  :wad   => 392.0
  :quack => 440.0
  :eek   => 523.25
  :fizz  => 587.33
  :noo   => 659.25
  :pip   => 783.99
}

pub fn say(syllable: Syllable) { chime(pitch(syllable)) }

// Sings the charm while the copies fly, and then sounds what became of them.
pub action cast(charm: List<Syllable>, outcome: Outcome, is_solved: Bool) {
  restart if running

  for slot, syllable in charm { chime(pitch(syllable), delay: 0.1 * F64(slot)) }
  await sleep(cast_length * (reckoning * 100.0).to_int_clamped(0, 100) / 100)

  for pop in 0..min(outcome.vanished() / 2, 6) {
    play(
      Tone { wave: :sine, from: 500.0 + 90.0 * F64(pop), to: 1500.0, seconds: 0.07 },
      0.045 * F64(pop),
    )
  }

  if outcome.lost() > 0 {
    play(Tone { wave: :triangle, from: 150.0, to: 60.0, seconds: 0.18 }, 0.0)
  }

  if outcome.ducks() > 0 { quack() }
  if is_solved {
    for i, note in [523.25, 659.25, 783.99, 1046.5] { chime(note, delay: 0.45 + 0.11 * F64(i)) }
  }
}

pub fn hush() { cast.stop() }

// A note that slides from one frequency to another as it dies away.
data Tone { wave: OscillatorType, from: F64, to: F64, seconds: F64, volume: F64 = 0.12 }

fn chime(frequency: F64, delay: F64 = 0.0) {
  play(Tone { wave: :triangle, from: frequency, to: frequency, seconds: 0.4 }, delay)
}

fn quack() {
  for delay in [0.0, 0.15] {
    play(Tone { wave: :sawtooth, from: 560.0, to: 330.0, seconds: 0.2, volume: 0.06 }, delay)
  }
}

fn play(tone: Tone, delay: F64) {
  if not @is_on { return }
  if @audio is none and window.supports("AudioContext") { @audio = AudioContext() }
  context = @audio else return
  start = context.current_time + delay
  end = start + tone.seconds

  source = OscillatorNode(context, type: tone.wave)
  source.frequency.set_value_at_time(tone.from, start)
  source.frequency.exponential_ramp_to_value_at_time(tone.to, end)
  envelope = GainNode(context)
  envelope.gain.set_value_at_time(0.001, start)
  envelope.gain.linear_ramp_to_value_at_time(tone.volume, start + 0.012)
  envelope.gain.exponential_ramp_to_value_at_time(0.001, end)
  source.connect(envelope)
  envelope.connect(context.destination)
  source.start(start)
  source.stop(end)
}
