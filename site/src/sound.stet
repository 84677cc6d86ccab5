// Every sound is made of plain tones, so there's nothing to load.
import browser
import storage
import ./rules/day { Outcome }

live saved_muting = storage.slot("muted", false, shows_notice: false)
pub live is_muted = @saved_muting.value
pub live is_muting_unsaved = @saved_muting.has_failed

// A browser allows sound only after a click or a key press, so this is made for the first tone.
var audio: AudioContext? = none

// Every tone reaches the speakers through this, so unplugging it ends them all for good.
var outlet: GainNode? = none

pub fn toggle() { @saved_muting.set(not @is_muted) }

// This follows the setting and not the button, since another tab can mute this one.
task fall_silent {
  run while @is_muted

  unplug()
}

fn unplug() {
  if @outlet is some(outlet) { outlet.disconnect() }
  @outlet = none
}

// Each letter of a word is a step up the scale, and each depth starts a step higher.
pub fn play_letter(outcome: Outcome, typed: Int, depth: Int) {
  match outcome {
    :ignored => {}
    :advanced => pluck(pitch(typed % 8 + depth % 6), 0.0, 0.16)
    :stumbled => tone(:square, 130.0, 70.0, 0.0, 0.14, 0.06)
    :caught(_) => for note in 0..3 {
      pluck(pitch(5 + 2 * note + depth % 6), 0.06 * F64(note), 0.35)
    }
    :won => for at, step in [0, 2, 3, 5, 7, 8, 10] { pluck(pitch(step), 0.09 * F64(at), 1.1) }
  }
}

// This also makes the audio during a click, which is the only time that some phones allow it.
pub fn play_dawn() {
  for at, step in [3, 5, 5, 7] { pluck(pitch(step), 0.11 * F64(at), 0.4) }
}

pub fn play_squawk() {
  tone(:sawtooth, 520.0, 380.0, 0.0, 0.06, 0.07)
  tone(:sawtooth, 560.0, 400.0, 0.09, 0.06, 0.07)
  tone(:sawtooth, 640.0, 1150.0, 0.19, 0.22, 0.08)
}

// It rings on after the catch or the win that filled the order.
pub fn play_market_bell() {
  for at, step in [13, 15, 13, 15] {
    tone(:sine, pitch(step), pitch(step), 0.2 + 0.15 * F64(at), 1.4, 0.14)
  }
}

pub fn play_sunset() {
  for at, step in [4, 2, 1, -1] { pluck(pitch(step), 0.3 * F64(at), 0.9) }
}

const tunes = [[-5, 0, 2, 3, 2, 0], [-6, -1, 0, 2, 4, 2], [-4, 1, 3, 4, 3, 1], [-5, 3, 2, 1, 2, 0]]

// The lute plays a phrase for each couplet.
pub fn play_lute(couplet: Int) {
  for at, step in tunes[couplet % tunes.size] { pluck(pitch(step), 0.3 * F64(at), 1.0) }
}

// The frequency that's this many steps above middle C, on a pentatonic scale, where nothing
// clashes.
fn pitch(step: Int) -> F64 {
  semitones = 12 * step.floor_div(5) + [0, 2, 4, 7, 9][step.floor_mod(5)]
  261.63 * 2.0.pow(F64(semitones) / 12.0)
}

fn pluck(frequency: F64, delay: F64, length: F64) {
  tone(:triangle, frequency, frequency, delay, length, 0.16)
}

// A tone that slides from one frequency to another as it dies away. Its times are in seconds.
fn tone(wave: OscillatorType, from: F64, to: F64, delay: F64, length: F64, loudness: F64) {
  claim if old @is_muted { ring never called }

  if not @is_muted { ring(wave, from, to, delay, length, loudness) }
}

fn ring(wave: OscillatorType, from: F64, to: F64, delay: F64, length: F64, loudness: F64) {
  if @audio is none and window.supports("AudioContext") { @audio = AudioContext() }
  context = @audio else return
  start = context.current_time + delay
  source = OscillatorNode(context, type: wave)
  source.frequency.set_value_at_time(from, start)
  source.frequency.exponential_ramp_to_value_at_time(to, start + length)
  volume = GainNode(context, gain: 0.0)
  volume.gain.set_value_at_time(0.0, start)
  volume.gain.linear_ramp_to_value_at_time(loudness, start + 0.005)
  volume.gain.exponential_ramp_to_value_at_time(0.001, start + length)
  source.connect(volume)
  volume.connect(outlet_of(context))
  source.start(start)
  source.stop(start + length)
}

fn outlet_of(context: AudioContext) -> GainNode {
  if @outlet is some(outlet) { return outlet }
  fresh = GainNode(context)
  fresh.connect(context.destination)
  @outlet = fresh
  fresh
}
