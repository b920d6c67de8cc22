// Every sound is made on the spot, from a sliding tone or a burst of noise.
import browser
import storage

import ./rules/events { Event }
import ./rules/round { Outcome }
import ./rules/things { Thing }

// Branches are struck many times a second, so rustles are at least this many seconds apart.
const rustle_gap = 0.06

live muted = storage.slot("muted", false)
pub live is_muted = @muted.value

var audio: AudioContext? = none
var noise: AudioBuffer? = none
var last_rustle = 0.0

pub fn toggle() { @muted.set(not @is_muted) }

// A browser allows sound only after a gesture. This hears them all, ahead of whatever they're for.
pub fn wake_at_first_gesture() {
  document.on_keydown(_ => wake(), capture: true)
  document.on_pointerdown(_ => wake(), capture: true)
  document.on_pointerup(_ => wake(), capture: true)
  document.on_click(_ => wake(), capture: true)
}

fn wake() {
  if @audio is not none or not window.supports("AudioContext") { return }

  // Escape doesn't count, nor does a finger until it's lifted. Sound would be blocked after those.
  if not navigator.user_activation.is_active { return }
  context = AudioContext()
  buffer = context.create_buffer(1, 22050, 44100)
  samples = List.filled_by(22050, _ => F32(F64(Random.below(2001) - 1000) / 1000.0))
  buffer.copy_to_channel(Float32Array(samples), 0)
  @audio = context
  @noise = buffer
}

table pitch(thing: Thing) -> F64 {
  :ball     => 260.0
  :rake     => 520.0
  :lunchbox => 380.0
  else      => 150.0
}

pub fn play(event: Event) {
  match event {
    :thrown(_) => hiss(900.0, 0.22, 0.25)
    :struck_branch(_, force) => rustle(force)
    :knocked(thing, _, force) => tone(pitch(thing) * 2.0, pitch(thing), 0.14, loudness(force) + 0.1)
    :bounced(thing, _, force) => tone(pitch(thing), pitch(thing) * 0.4, 0.12, loudness(force))
    :stuck(_, _) => melody([311.0, 233.0], 0.16)
    :freed(_) => tone(420.0, 1100.0, 0.2, 0.14)
    :picked_up(_) => melody([660.0, 880.0], 0.06)
    :landed(_) => {}
  }
}

pub fn play_ending(outcome: Outcome) {
  match outcome {
    :recovered => melody([523.0, 659.0, 784.0, 1047.0, 784.0, 1047.0], 0.13)
    :decorated => melody([392.0, 440.0, 392.0, 330.0], 0.42)
  }
}

fn loudness(force: F64) -> F64 { (force / 2500.0).clamp(0.02, 0.3) }

fn rustle(force: F64) {
  now = @audio?.current_time else return
  if now - @last_rustle < rustle_gap { return }
  @last_rustle = now
  hiss(3800.0, 0.35, loudness(force) + 0.05)
  tone(210.0, 90.0, 0.09, loudness(force))
}

fn melody(notes: [F64], beat: F64) {
  for index, note in notes { tone(note, note, beat * 2.2, 0.14, delay: F64(index) * beat) }
}

fn tone(from: F64, to: F64, seconds: F64, volume: F64, delay: F64 = 0.0) {
  emit(:tone(from, to, delay), seconds, volume)
}

fn hiss(frequency: F64, seconds: F64, volume: F64) { emit(:hiss(frequency), seconds, volume) }

fn emit(voice: Voice, seconds: F64, volume: F64) {
  if not @is_muted and @audio is not none { Speaker.sound(voice, seconds, volume) }
}

pub type Voice = tone(from: F64, to: F64, delay: F64) | hiss(frequency: F64)

// The way out for every sound, behind a port so that a test can listen.
pub port Speaker {
  sound(voice: Voice, seconds: F64, volume: F64)
}

pub data BrowserSpeaker {}

pub BrowserSpeaker is Speaker {
  fn sound(self, voice: Voice, seconds: F64, volume: F64) {
    context = sounds.audio else return
    match voice {
      :tone(from, to, delay) => {
        start = context.current_time + delay
        source = OscillatorNode(context, type: :triangle)
        source.frequency.set_value_at_time(from, start)
        source.frequency.exponential_ramp_to_value_at_time(to, start + seconds)
        source.connect(fading(context, start, seconds, volume))
        source.start(start)
        source.stop(start + seconds)
      }
      :hiss(frequency) => {
        source = AudioBufferSourceNode(context, buffer: sounds.noise else return)
        band = BiquadFilterNode(context, type: :bandpass, frequency: frequency)
        source.connect(band)
        band.connect(fading(context, context.current_time, seconds, volume))
        source.start()
      }
    }
  }
}

// A way to the speakers that opens at `start` and fades out.
fn fading(context: AudioContext, start: F64, seconds: F64, volume: F64) -> GainNode {
  node = GainNode(context)
  node.gain.set_value_at_time(volume, start)
  node.gain.exponential_ramp_to_value_at_time(0.0005, start + seconds)
  node.connect(context.destination)
  node
}
