// Plays years that the game has already decided. A burial is saved at once, so skipping, reloading
// or listening again can't change what happened.
import storage
import worker
import ./broods { first_year }
import ./closing
import ./commissions { Commission }
import ./draft
import ./game
import ./riding
import ./score
import ./speaker { Speaker }
import ./standings
import ./summers { Summer }
import ./synth { Recording }

// The year that's being played, or none while the game waits for the player.
var playing_year: Int? = none

// The summer whose recording the speaker is playing.
var sounding: Summer? = none

live sound_setting = storage.slot("has_sound", true)

pub live has_sound = @sound_setting.value
pub live is_playing = @playing_year is not none

// The dynasty as the page shows it, which is in the past while years are being played.
pub live shown = if @playing_year is some(year) {
  game.choices.replay(until: year)
} else {
  game.dynasty
}

pub live summer = summers.summer_of(@shown, @shown.year)
pub live summers_so_far = summers.all_summers(@shown)

// The plan is for the game's own year, so it's left out while earlier ones are being played.
pub live commissions = standings.all(@shown, if @is_playing { [] } else { draft.plan.to_bury() })

pub fn bury() {
  if @is_playing { return }
  laid = game.dynasty.year
  if game.bury() { play_after(laid) }
}

pub fn toggle_riding() {
  if riding.is_on {
    riding.stop()
  } else if game.can_bury {
    riding.start()
    bury()
  }
}

pub fn listen_from_start() { play_after(first_year) }

action play_after(start: Int) {
  restart if running

  Speaker.wake()
  hush()

  // This locks the plan at once, even if the first year has a summer that takes a while to record.
  @playing_year = start
  var year = start
  while year < game.dynasty.year {
    year += 1
    await play_year(year)
    if riding.is_on and year == game.dynasty.year { riding.bury_next() }
  }

  finish()
}

fn play_year(year: Int) {
  // A sound starts only if it's wanted, and was recorded from the summer that the page shows.
  claim before Speaker.play(sound) {
    last record(recorded) returned some(made)
      and identical(sound, made)
      and recorded == @summer
      and @has_sound
  }

  // It's played once, and doesn't run on into the next year.
  claim Speaker.play.calls.size <= 1
  claim after Speaker.play(_) returned _ { Speaker.stop called }

  coming = summers.summer_of(game.dynasty, year)
  recording = await record(coming)
  @playing_year = year

  // While that was recorded, the sound may have been turned off, or another tab changed the game.
  if recording is some(sound) and may_be_heard(coming) {
    Speaker.play(sound)
    @sounding = coming
  }

  await sleep(time_on_show(@summer))
  hush()
}

// A silent year would pass too soon for a commission's result to be read.
fn time_on_show(shown_summer: Summer) -> Duration {
  has_call = closing.call_for(shown_summer) is not none
  seconds = score.seconds(shown_summer) + if has_call { score.closing_seconds } else { 0.0 }
  sung = Duration.from_ms((1000.0 * seconds).round().to_int_clamped(0))
  if Commission.all.any(it => it.year == shown_summer.year) { max(sung, 2s) } else { sung }
}

fn may_be_heard(recorded: Summer) -> Bool { @has_sound and recorded == @summer }

// In the middle of a summer, the sound may be turned off, or another tab may change the game.
task cut_short {
  run while @sounding is some(heard) and not may_be_heard(heard)

  hush()
}

fn hush() {
  Speaker.stop()
  @sounding = none
}

// An enormous summer takes a third of a second to record, which would freeze the page.
fn record(coming: Summer) -> Recording? {
  if not @has_sound or coming.swarms.is_empty() { return none }
  await worker.run(() => synth.record(coming)) else synth.record(coming)
}

pub fn skip() {
  claim Speaker.stop called

  play_after.stop()
  finish()
}

fn finish() {
  hush()
  @playing_year = none
  riding.stop()
}

pub fn toggle_sound() { @sound_setting.set(not @has_sound) }
