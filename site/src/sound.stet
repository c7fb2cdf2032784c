// The wind's hush, and chimes for the cap and for each spore that roots farther than the rest.
import browser
import random
import storage
import ./game

// A pentatonic scale, in semitones, so that any run of chimes is in tune.
const scale = [0, 2, 4, 7, 9, 12, 14, 16, 19, 21, 24]

data Speaker { context: AudioContext, wind_volume: GainNode, wind_tone: BiquadFilterNode }

var speaker: Speaker? = none

live muted = storage.slot("muted", false)
pub live is_on = not @muted.value

pub fn toggle() {
  @muted.set(@is_on)
  wake()
}

// A browser allows sound only after a click or a key press, so each of those calls this.
pub action wake() {
  restart if running

  if not @is_on or not window.supports("AudioContext") { return }
  if @speaker is none { @speaker = Speaker() }
  context = @speaker?.context else return

  // If the browser refuses, the game is silent until the next press.
  await context.resume() catch _ { return }
}

fn Speaker.new() -> Speaker {
  context = AudioContext()
  var rng = random.new(1), samples = List<F32>()
  for _ in 0..48_000 { samples.push(F32(2.0 * rng.float() - 1.0)) }
  noise = AudioBuffer(length: samples.size, sample_rate: 24_000)
  noise.copy_to_channel(Float32Array(samples), 0)

  source = AudioBufferSourceNode(context, buffer: noise, loop_value: true)
  wind_tone = BiquadFilterNode(context, type: :lowpass)
  wind_volume = GainNode(context, gain: 0)
  source.connect(wind_tone)
  wind_tone.connect(wind_volume)
  wind_volume.connect(context.destination)
  source.start()
  Speaker { context, wind_volume, wind_tone }
}

// The wind dies away unless this is called again, so a paused or hidden game falls silent.
fn Speaker.blow(self, speed: F64) {
  now = @context.current_time
  @wind_tone.frequency.set_target_at_time(180.0 + 1.4 * speed, now, 0.1)
  @wind_volume.gain.cancel_scheduled_values(now)
  @wind_volume.gain.set_target_at_time(speed / 3_000.0, now, 0.1)
  @wind_volume.gain.set_target_at_time(0, now + 0.4, 0.3)
}

fn ring(semitones: Int) {
  if not @is_on { return }
  context = @speaker?.context else return
  now = context.current_time
  tone = OscillatorNode(context, frequency: 392.0 * (F64(semitones) / 12.0).exp2())
  volume = GainNode(context, gain: 0)
  volume.gain.set_target_at_time(0.1, now, 0.005)
  volume.gain.set_target_at_time(0, now + 0.03, 0.4)
  tone.connect(volume)
  volume.connect(context.destination)
  tone.start(now)
  tone.stop(now + 3.0)
}

task follow_wind {
  run while @is_on and game.screen == :meadow and not game.is_stopped

  loop {
    _ = await Window.next_frame()
    speed = game.journey.tonight.site.wind.speed_at(0, game.journey.tonight.clock)
    if @speaker is some(speaker) { speaker.blow(F64(speed)) }
  }
}

task ring_for_cap {
  run while game.journey.tonight.is_open

  if game.has_come_back { return }
  ring(-12)
  ring(-5)
}

// How far from its mushroom tonight's farthest spore has taken root.
live farthest_root = game.journey.heir().map(heir => heir - game.journey.tonight.site.origin)

// The farther the spore went, the higher its note.
task ring_for_root {
  restart on @farthest_root

  if game.has_come_back { return }
  if @farthest_root is some(distance) { ring(scale[min(distance / 450, scale.size - 1)]) }
}
