// The button that downloads the whole dynasty's sound.
import browser
import icons { Icon }
import worker
import ./broods { first_year }
import ./game
import ./wav

pub view SaveChorusButton() {
  <button
    disabled={download.running or game.dynasty.year == first_year}
    aria-busy={download.running}
    on.click={download()}
  >
    <Icon name={icons.download}/>"Save the chorus"
  </button>
}

action download() {
  skip if running

  dynasty = game.dynasty
  bytes = await worker.run(() => wav.chorus(dynasty)) else wav.chorus(dynasty)
  name = "cicadas-{first_year}-{dynasty.year}.wav"
  Files.download(File([Uint8Array(bytes)], name, type: "audio/wav"))
}
