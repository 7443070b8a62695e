// Every sound is made here from plain tones, in step with the state of play.
import browser
import storage

import ./game
import ./scene/attempt { lob_seconds }

var audio: AudioContext? = none

live setting = storage.slot("sound", true)
pub live is_on = @setting.value

live last_splash = match game.attempt {
  some(shown) => shown.drop.film.splashes.last_where(it => it.seconds + lob_seconds <= game.seconds)
  none => none
}

pub fn toggle() {
  @setting.set(not @is_on)
  wake()
}

// A browser lets sound begin only during a click or a key press.
pub fn wake() {
  if @is_on and @audio is none and window.supports("AudioContext") { @audio = AudioContext() }
}

// As in a real jug, the note rises with the water.
task plop {
  restart on @last_splash

  splash = @last_splash else return
  pitch = 220.0 + 1.3 * splash.place.y - 4.0 * F64(splash.volume)
  play(:sine, Tone { from: pitch, to: pitch * 2.4, seconds: 0.16, loudness: 0.3 })
}

task announce_verdict {
  restart on game.phase

  match game.phase {
    :won => chime()
    :thirsty => caw()
    else => {}
  }
}

fn chime() {
  for i, pitch in [523.25, 659.25, 783.99, 1046.5] {
    play(:triangle, Tone {
      from: pitch,
      to: pitch,
      delay: 0.1 * F64(i),
      seconds: 0.7,
      loudness: 0.14,
    })
  }
}

// Two tones that are a little out of tune make a rasp.
fn caw() {
  for (delay, pitch) in [(0.0, 520.0), (0.0, 565.0), (0.34, 480.0), (0.34, 522.0)] {
    play(:sawtooth, Tone { from: pitch, to: pitch * 0.7, delay, seconds: 0.36, loudness: 0.04 })
  }
}

// A tone slides from one pitch to another as it dies away.
data Tone { from: F64, to: F64, delay: F64 = 0.0, seconds: F64, loudness: F64 }

fn play(wave: OscillatorType, tone: Tone) {
  if not @is_on { return }
  context = @audio else return
  start = context.current_time + tone.delay
  end = start + tone.seconds

  source = OscillatorNode(context, type: wave)
  source.frequency.set_value_at_time(tone.from, start)
  source.frequency.exponential_ramp_to_value_at_time(tone.to, end)

  volume = GainNode(context)
  volume.gain.set_value_at_time(0.001, start)
  volume.gain.exponential_ramp_to_value_at_time(tone.loudness, start + 0.012)
  volume.gain.exponential_ramp_to_value_at_time(0.001, end)

  source.connect(volume)
  volume.connect(context.destination)
  source.start(start)
  source.stop(end)
}
