// The sounds of the yard, made from a few tones that die away.
import browser
import storage
import ./art/gesture { swing_seconds }
import ./rules/forcing { Force }
import ./rules/knock { Knock }

// The pitch ends at `slide` times what it began at.
pub data Tone { hertz: F64, seconds: F64, loudness: F64, delay: F64, slide: F64 }

// Every sound goes through here, so that a test can listen.
pub port Speaker {
  play(tone: Tone)
}

live muted = storage.slot("muted", false)
pub live is_muted = @muted.value

// A browser allows sound only after a click or a key press, so this is made for the first one.
var audio: AudioContext? = none

pub fn toggle() { @muted.set(not @is_muted) }

// Each voice sounds like its name, and the more food there is, the deeper the note.
pub fn knock(heard: Knock) {
  depth = 1.0 - F64(heard.dots) * 0.035
  tone(1400.0, 0.02, loudness: 0.12)
  match heard.voice {
    :ring => for hertz in [784.0, 1245.0] { tone(hertz * depth, 0.45, loudness: 0.16) }
    :thud => tone(220.0 * depth, 0.17, loudness: 0.7, slide: 0.6)
    :hollow => for hertz in [330.0, 347.0] {
      tone(hertz * depth, 0.34, loudness: 0.22, slide: 0.85)
    }
    :rattle => for beat in 0..5 {
      tone((620.0 - F64(beat) * 45.0) * depth, 0.04, loudness: 0.25, delay: F64(beat) * 0.038)
    }
  }
}

pub fn force(how: Force) {
  match how {
    :thump => for hertz in [95.0, 150.0] {
      tone(hertz, 0.5, loudness: 0.5, delay: swing_seconds, slide: 0.45)
    }
    :soak => for bubble in 0..14 {
      hertz = 260.0 + F64(bubble * 97 % 330)
      tone(hertz, 0.09, loudness: 0.1, delay: F64(bubble) * 0.1, slide: 2.2)
    }
  }
}

pub fn pick() {
  for step, hertz in [392.0, 440.0, 523.0, 587.0, 659.0, 784.0] {
    tone(hertz, 0.14, loudness: 0.14, delay: F64(step) * 0.11, slide: 1.1)
  }
}

pub fn split() {
  for crack, hertz in [1900.0, 130.0, 900.0, 1300.0, 480.0] {
    tone(hertz, 0.12, loudness: 0.3, delay: swing_seconds + F64(crack) * 0.03, slide: 0.3)
  }
}

fn tone(hertz: F64, seconds: F64, loudness: F64, delay: F64 = 0.0, slide: F64 = 1.0) {
  if not @is_muted {
    Speaker.play(Tone { hertz, seconds, loudness, delay, slide })
  }
}

pub data WebAudio {}

pub WebAudio is Speaker {
  fn play(self, tone: Tone) { synthesize(tone) }
}

fn synthesize(wanted: Tone) {
  Tone { hertz, seconds, loudness, delay, slide } = wanted
  if @audio is none and window.supports("AudioContext") { @audio = AudioContext() }
  context = @audio else return
  start = context.current_time + delay
  source = OscillatorNode(context, type: :triangle)
  source.frequency.set_value_at_time(hertz, start)
  source.frequency.exponential_ramp_to_value_at_time(hertz * slide, start + seconds)
  volume = GainNode(context)
  volume.gain.set_value_at_time(loudness, start)
  volume.gain.exponential_ramp_to_value_at_time(0.001, start + seconds)
  source.connect(volume)
  volume.connect(context.destination)
  source.start(start)
  source.stop(start + seconds)
}
