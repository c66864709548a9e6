// A bell that keeps the beat, climbs a scale as the picture nears, and rings a chord when it forms.
import browser
import ../rules/show { Show }
import ../rules/skyline
import ./studio

// Two octaves of a pentatonic scale, in hertz, with one note for each color of paper.
const scale = [220.0, 246.9, 277.2, 329.6, 370.0, 440.0, 493.9, 554.4, 659.3, 740.0, 880.0]
const chord = [110.0, 220.0, 329.6, 554.4, 880.0]
const countdown_beats = 6

data Note { hertz: F64, volume: F64, seconds: F64 }

pub var is_on = false

// A browser allows sound only after a click or a key press, so this is made when it's turned on.
var audio: AudioContext? = none

live beat = studio.running.show.beat()

pub fn toggle() {
  if @audio is none and window.supports("AudioContext") { @audio = AudioContext() }
  @is_on = not @is_on
}

task keep_time {
  run while @is_on and @audio is some(context)
  restart on @beat

  for note in notes_for(studio.running.show) { ring(context, note) }
}

// Until the countdown, the tune is the loading order of the leftmost door that's in use.
fn notes_for(show: Show) -> List<Note> {
  left = show.beats_left()
  if left == 0 {
    return chord.map(hertz => Note { hertz, volume: 0.08, seconds: 6.0 })
  }

  if left <= countdown_beats {
    return [Note { hertz: scale[scale.size - 1 - left], volume: 0.1, seconds: 1.2 }]
  }

  if left % 2 == 1 { return [] }
  for door in 0..skyline.column_count {
    color = show.entering(door) else continue
    return [Note { hertz: scale[Int(color)], volume: 0.04, seconds: 0.9 }]
  }

  []
}

fn ring(context: AudioContext, note: Note) {
  now = context.current_time
  tone = OscillatorNode(context, frequency: note.hertz, type: :triangle)
  loudness = GainNode(context)
  loudness.gain.set_value_at_time(0.0001, now)
  loudness.gain.exponential_ramp_to_value_at_time(note.volume, now + 0.008)
  loudness.gain.exponential_ramp_to_value_at_time(0.0001, now + note.seconds)
  tone.connect(loudness)
  loudness.connect(context.destination)
  tone.start(now)
  tone.stop(now + note.seconds)
}
