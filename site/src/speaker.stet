// The way out to the loudspeaker. It's a port, so that a test can listen in its place.
import browser
import ./strum { Pluck }
import ./synth
import ./yarn { Yarn }

pub port Speaker {
  // Each pluck's delay is counted from `lead` seconds after now.
  play(plucks: [Pluck], lead: F64)
}

// `input` is where each string is connected.
data Sound { context: AudioContext, input: GainNode }

// A browser allows sound only after a click or a key press, so this is made for the first note.
var sound: Sound? = none
var strings = Map<Yarn, AudioBuffer>()

// A note that starts at `time`. `damps` is the volume of the one before it on its card.
data Voice {
  pluck: Pluck,
  time: F64,
  source: AudioBufferSourceNode,
  volume: GainNode,
  damps: GainNode?,
}

// Each card's newest note, which may not have started yet.
var voices = Map<Int, Voice>()

pub data WebAudio {}

pub WebAudio is Speaker {
  fn play(self, plucks: [Pluck], lead: F64) { play_aloud(plucks, lead) }
}

action play_aloud(plucks: List<Pluck>, lead: F64) {
  restart if running

  if @sound is none and window.supports("AudioContext") { @sound = open_sound() }
  opened = @sound else return

  // A new string takes a moment to work out, so the clock is read only once they're all ready.
  buffers = plucks.map(pluck => string_of(opened.context, pluck.yarn))

  // A phone suspends a page's sound for a call, which stops its clock. Only the newest notes wait
  // for it, or they'd all sound at once. If the browser refuses, the next ones ask again.
  if opened.context.state != :running {
    await opened.context.resume() catch _ { return }
  }

  start = opened.context.current_time + lead
  for at, pluck in plucks {
    hurry(opened, pluck.card, start)
    ring(opened, pluck, buffers[at], start + pluck.delay, @voices.get(pluck.card)?.volume)
  }
}

// If the last strum won't have reached this card by `time`, its note is played then instead.
fn hurry(output: Sound, card: Int, time: F64) {
  late = @voices.get(card) else return
  if late.time <= time { return }
  late.source.stop()
  ring(output, late.pluck, string_of(output.context, late.pluck.yarn), time, late.damps)
}

fn open_sound() -> Sound {
  context = AudioContext()
  input = GainNode(context, gain: 0.16)
  echo = GainNode(context, gain: 0.35)
  room = ConvolverNode(context, buffer: buffer_of(context, [
    synth.room_echo(1, context.sample_rate),
    synth.room_echo(2, context.sample_rate),
  ]))
  limiter = DynamicsCompressorNode(context, threshold: -10, knee: 8, ratio: 16)
  input.connect(limiter)
  input.connect(echo)
  echo.connect(room)
  room.connect(limiter)
  limiter.connect(context.destination)
  Sound { context, input }
}

fn ring(output: Sound, pluck: Pluck, buffer: AudioBuffer, time: F64, damps: GainNode?) {
  context = output.context

  // Strings of the same pitch are tuned a few cents apart, so that they don't cancel each other.
  cents = (pluck.card % 3 - 1) * 3
  source = AudioBufferSourceNode(context, buffer: buffer, detune: cents)
  volume = GainNode(context, gain: pluck.loudness)
  panner = StereoPannerNode(context, pan: pluck.pan)
  source.connect(volume)
  volume.connect(panner)
  panner.connect(output.input)
  source.start(time)

  // The card's last note is damped, or it would blur into the new chord.
  if damps is some(last) { _ = last.gain.set_target_at_time(0, time, 0.06) }
  @voices[pluck.card] = Voice { pluck, time, source, volume, damps }
}

fn string_of(context: AudioContext, yarn: Yarn) -> AudioBuffer {
  if @strings.get(yarn) is some(known) { return known }
  made = buffer_of(context, [synth.plucked_string(yarn.hertz(), context.sample_rate)])
  @strings[yarn] = made
  made
}

fn buffer_of(context: AudioContext, channels: [List<F32>]) -> AudioBuffer {
  buffer = AudioBuffer(
    length: channels[0].size,
    number_of_channels: channels.size,
    sample_rate: context.sample_rate,
  )
  for channel, samples in channels { buffer.copy_to_channel(samples, channel) }
  buffer
}
