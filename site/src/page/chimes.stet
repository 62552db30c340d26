// The sounds of the lake. Every note is from one pentatonic scale, so any of them can ring
// together.
import browser
import shading { random }
import ../play/happening { Happening }

const lowest_hertz = 220.0
const semitones = [0, 3, 5, 7, 10]

pub var is_on = true

var audio: AudioContext? = none

pub fn toggle() { @is_on = not @is_on }

// A browser only allows sound to begin at a click or a key press, so call this from one.
pub fn wake() {
  if @audio is none and window.supports("AudioContext") { @audio = AudioContext() }
}

pub fn play(recent: Happening) {
  if not @is_on { return }
  context = @audio else return
  match recent.kind {
    :puffed(_) => hiss(context, 700.0, 0.6)
    :took_back => for k in 0..4 { ring(context, 16 - k * 2, 0.04, 0.5, delay: F64(k) * 0.05) }
    :melted => hiss(context, 4200.0, 0.5)
    :erupted => {
      hiss(context, 260.0, 0.7)
      hiss(context, 1800.0, 0.7)
      ring(context, 0, 0.04, 1.0)
    }
    :capped => for k in 0..4 { ring(context, 10 + k * 2, 0.06, 1.8, delay: F64(k) * 0.07) }
    :struck => ring(context, 17 + recent.serial % 4, 0.008, 0.12)
    :froze(size) => ring(context, 13 - (size.sqrt() * 10).to_int_clamped(0, 10), 0.035, 2.4)
    :stepped(pane) => ring(context, 5 + pane % 6, 0.025, 0.7)
    :found_kit => for k in 0..3 { ring(context, 8 + k * 2, 0.06, 1.2, delay: F64(k) * 0.12) }
    :got_home => for k in 0..7 { ring(context, 1 + k * 2, 0.06, 3.0, delay: F64(k) * 0.16) }
    :fizzled | :vanished(_) => {}
  }
}

// `note` counts up the scale from 0.
fn ring(context: AudioContext, note: Int, loudness: F64, seconds: F64, delay: F64 = 0.0) {
  octaves = F64(note / semitones.size) + F64(semitones[note % semitones.size]) / 12.0
  start = context.current_time + delay
  tone = OscillatorNode(context, frequency: lowest_hertz * F64(2).pow(octaves), type: :sine)
  tone.connect(envelope(context, loudness, start, 0.006, seconds))
  tone.start(start)
  tone.stop(start + seconds)
}

fn hiss(context: AudioContext, hertz: F64, seconds: F64) {
  samples = List.filled_by(16_000, k => random(k) * 2 - 1)
  buffer = context.create_buffer(1, samples.size, 22_050)
  buffer.copy_to_channel(samples, 0)
  source = AudioBufferSourceNode(context, buffer: buffer)
  filter = BiquadFilterNode(context, type: :bandpass, frequency: hertz)
  source.connect(filter)
  filter.connect(envelope(context, 0.1, context.current_time, 0.1, seconds))
  source.start()
}

// A volume that rises for `attack` seconds, and has died away after `seconds`.
fn envelope(
  context: AudioContext,
  loudness: F64,
  start: F64,
  attack: F64,
  seconds: F64,
) -> GainNode {
  volume = GainNode(context)
  volume.gain.set_value_at_time(0.0, start)
  volume.gain.linear_ramp_to_value_at_time(loudness, start + attack)
  volume.gain.exponential_ramp_to_value_at_time(0.0001, start + seconds)
  volume.connect(context.destination)
  volume
}
