// The page's one way to make a sound.
import browser
import ./synth { Recording, sample_rate }

pub port Speaker {
  // A browser allows sound only after a click or a key press, so this has to be called in one.
  wake()
  play(recording: Recording)
  stop()
}

var audio: AudioContext? = none
var playing: AudioBufferSourceNode? = none

fn wake_audio() {
  if @audio is none and window.supports("AudioContext") {
    @audio = AudioContext(sample_rate: sample_rate)
  }

  if @audio is some(context) { resume(context) }
}

// A phone suspends the audio when a call comes or its screen locks.
action resume(context: AudioContext) {
  restart if running

  await context.resume() catch _ {}
}

fn start_playing(recording: Recording) {
  context = @audio else return
  buffer = AudioBuffer(length: recording.left.size, number_of_channels: 2, sample_rate: sample_rate)
  buffer.copy_to_channel(Float32Array(recording.left), 0)
  buffer.copy_to_channel(Float32Array(recording.right), 1)
  source = AudioBufferSourceNode(context, buffer: buffer)
  source.connect(context.destination)
  source.start()
  @playing = source
}

fn stop_playing() {
  if @playing is some(source) { source.stop() }
  @playing = none
}

pub data WebAudio {}

pub WebAudio is Speaker {
  fn wake(self) { wake_audio() }

  fn play(self, recording: Recording) { start_playing(recording) }

  fn stop(self) { stop_playing() }
}
