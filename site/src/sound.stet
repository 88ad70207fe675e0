// Small sounds, each made of a few sliding tones.
import browser
import storage

pub type Cue = pick | turn | refusal | knock | plop | drink

// A tone slides from one pitch to another as it dies away. Times are in seconds.
data Tone { from: F64, to: F64, length: F64, delay: F64 = 0.0, volume: F64 = 0.15 }

live muted = storage.slot("muted", false)
pub live is_on = not @muted.value

// A browser allows sound only after a click or a key press, so this is made for the first cue.
var audio: AudioContext? = none

pub fn toggle() {
  @muted.set(@is_on)
  play(:pick)
}

pub fn play(cue: Cue) {
  if @muted.value { return }
  if @audio is none and window.supports("AudioContext") { @audio = AudioContext() }
  context = @audio else return
  for tone in tones(cue) { sound(context, tone) }
}

fn tones(cue: Cue) -> List<Tone> {
  match cue {
    :pick => [Tone { from: 900.0, to: 1300.0, length: 0.05, volume: 0.06 }]
    :turn => [Tone { from: 520.0, to: 440.0, length: 0.05, volume: 0.06 }]
    :refusal => [Tone { from: 170.0, to: 110.0, length: 0.12 }]
    :knock => [Tone { from: 420.0, to: 180.0, length: 0.08, delay: 0.18 }]
    :plop => [
      Tone { from: 180.0, to: 620.0, length: 0.14, delay: 0.18 },
      Tone { from: 500.0, to: 1100.0, length: 0.08, delay: 0.34, volume: 0.06 },
    ]
    :drink => {
      notes = [523.25, 659.25, 783.99, 1046.5]
      List.filled_by(notes.size, i => Tone {
        from: notes[i],
        to: notes[i],
        length: 0.7,
        delay: 0.6 + F64(i) * 0.13,
        volume: 0.1,
      })
    }
  }
}

fn sound(context: AudioContext, tone: Tone) {
  start = context.current_time + tone.delay
  end = start + tone.length
  wave = OscillatorNode(context, type: :triangle)
  wave.frequency.set_value_at_time(tone.from, start)
  wave.frequency.exponential_ramp_to_value_at_time(tone.to, end)

  loudness = GainNode(context)
  loudness.gain.set_value_at_time(tone.volume, start)
  loudness.gain.exponential_ramp_to_value_at_time(0.001, end)

  wave.connect(loudness)
  loudness.connect(context.destination)
  wave.start(start)
  wave.stop(end)
}
