// The page's title, the dynasty's main figures, and the buttons that are always there.
import icons { Icon }
import ./broods { last_year }
import ./help { HelpButton }
import ./new_game
import ./playback
import ./summers

pub view Masthead() {
  <header>
    <hgroup>
      <h1>"The Seventeen Year Investment"</h1>
      <p>"Raise a summer that a million cicadas survive, by {last_year}."</p>
    </hgroup>
    <dl>
      <div><dt>"Underground"</dt><dd id="nymphs">{playback.shown.nymphs().with_commas()}</dd></div>
      <div>
        <dt>"Most survivors"</dt>
        <dd id="record">{summers.most_survivors(playback.summers_so_far).with_commas()}</dd>
      </div>
    </dl>
    <div class="tools">
      <button class="ghost" aria-pressed={playback.has_sound} on.click={playback.toggle_sound()}>
        <Icon name={if playback.has_sound { icons.volume_2 } else { icons.volume_x }}/>"Sound"
      </button>
      <HelpButton/>
      <button class="ghost" on.click={new_game.with_other_birds()}>
        <Icon name={icons.sprout}/>"New game"
      </button>
    </div>
  </header>
}
