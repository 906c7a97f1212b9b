// A small xylophone. Each length of nose has its own note, so a lie runs up the scale and a truth
// runs down it.
import browser
import ./attempt { Turn }
import ./saved

const lowest_pitch = 196.0
const major_scale = [0, 2, 4, 5, 7, 9, 11]
const fanfare = [7, 9, 11, 14, 11, 14]

pub port Speaker {
  // Sets a note to sound. `delay` and `ring` are in seconds.
  sound_note(frequency: F64, delay: F64, ring: F64)

  // Silences the notes that are sounding, and those that are still to come.
  hush()
}

pub fn play(turn: Turn) {
  if saved.is_muted { return }
  after = turn.after()
  (from, to) = (turn.before.scene.nose, after.scene.nose)
  for step in 0..=(to - from).abs() {
    strike(if to > from { from + step } else { from - step }, delay: 0.06 * F64(step), ring: 0.2)
  }

  if after.is_spanned() { celebrate() }
}

// A tune is set going all at once, so it would play on after the sound was turned off.
task keep_quiet {
  run while saved.is_muted

  Speaker.hush()
}

// The bell rings, and then a tune sees him over the bridge.
fn celebrate() {
  strike(21, delay: 0.55, ring: 1.4)
  for beat, note in fanfare { strike(note, delay: 1.8 + 0.36 * F64(beat), ring: 0.6) }
}

fn strike(note: Int, delay: F64, ring: F64) { Speaker.sound_note(pitch(note), delay, ring) }

fn pitch(note: Int) -> F64 {
  semitones = 12 * (note / major_scale.size) + major_scale[note % major_scale.size]
  lowest_pitch * 2.0.pow(F64(semitones) / 12.0)
}

// A browser allows sound only after a press, so this is made for the first note.
var audio: AudioContext? = none

// Every note goes through this, so that they can all be cut off at once.
var output: GainNode? = none

pub data WebAudio {}

pub WebAudio is Speaker {
  fn sound_note(self, frequency: F64, delay: F64, ring: F64) {
    if sound.audio is none and window.supports("AudioContext") { sound.audio = AudioContext() }
    context = sound.audio else return
    outlet = sound.output else open_output(context)
    start = context.current_time + delay
    tone = OscillatorNode(context, frequency: frequency, type: :triangle)
    volume = GainNode(context)
    volume.gain.set_value_at_time(0.14, start)
    volume.gain.exponential_ramp_to_value_at_time(0.001, start + ring)
    tone.connect(volume)
    volume.connect(outlet)
    tone.start(start)
    tone.stop(start + ring)
  }

  fn hush(self) {
    if sound.output is some(outlet) { outlet.disconnect() }
    sound.output = none
  }
}

fn open_output(context: AudioContext) -> GainNode {
  outlet = GainNode(context)
  outlet.connect(context.destination)
  @output = outlet
  outlet
}
