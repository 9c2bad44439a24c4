// Every sound is made on the spot. It's all silent until someone turns it on.
import browser
import random

pub var is_on = false

// A browser allows sound only after a click, so this is made when it's first turned on.
var audio: AudioContext? = none

pub fn toggle() {
  if @audio is none and window.supports("AudioContext") { @audio = AudioContext() }
  @is_on = not @is_on
  peep()
}

pub fn clack() {
  chirp(:triangle, 1400.0, 500.0, length: 0.05)
  chirp(:triangle, 1100.0, 600.0, length: 0.04, delay: 0.08)
}

pub fn gulp() { chirp(:sine, 180.0, 620.0, length: 0.16) }

pub fn creak() { chirp(:sawtooth, 90.0, 210.0, length: 0.4) }

pub fn squawk() {
  for i in 0..3 {
    chirp(:sawtooth, 520.0, 310.0, length: 0.15, delay: F64(i) * 0.13)
  }
}

pub fn peep() {
  for i in 0..2 {
    chirp(:sine, 1900.0, 2700.0, length: 0.1, delay: F64(i) * 0.15)
  }
}

pub fn fanfare() {
  for i, pitch in [523.0, 659.0, 784.0, 1047.0] {
    chirp(:triangle, pitch, pitch, length: 0.5, delay: F64(i) * 0.16)
  }
}

fn chirp(timbre: OscillatorType, from: F64, to: F64, length: F64, delay: F64 = 0.0) {
  context = speaker() else return
  start = context.current_time + delay
  tone = OscillatorNode(context, type: timbre)
  tone.frequency.set_value_at_time(from, start)
  tone.frequency.exponential_ramp_to_value_at_time(to, start + length)
  tone.connect(envelope(context, start, length))
  tone.start(start)
  tone.stop(start + length)
}

// A wave is a burst of noise with its hiss taken off.
pub fn wash() {
  context = speaker() else return
  (rate, seconds) = (8000, 3)
  var rng = random.new(1)
  buffer = context.create_buffer(1, rate * seconds, rate)
  buffer.copy_to_channel(List.filled_by(rate * seconds, _ => F32(rng.float() * 2.0 - 1.0)), 0)
  noise = AudioBufferSourceNode(context, buffer: buffer)
  muffler = BiquadFilterNode(context, frequency: 1100.0)
  noise.connect(muffler)
  muffler.connect(envelope(context, context.current_time, F64(seconds)))
  noise.start()
}

fn speaker() -> AudioContext? {
  if @is_on { @audio } else { none }
}

fn envelope(context: AudioContext, start: F64, length: F64) -> GainNode {
  volume = GainNode(context, gain: 0.0)
  volume.gain.set_value_at_time(0.0, start)
  volume.gain.linear_ramp_to_value_at_time(0.15, start + length * 0.1)
  volume.gain.exponential_ramp_to_value_at_time(0.002, start + length)
  volume.connect(context.destination)
  volume
}
