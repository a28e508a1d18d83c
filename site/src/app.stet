import widgets/dialog
import widgets/tooltips
import ./board { AllCommissions, NextCommissions }
import ./chronicle { Chronicle }
import ./controls { Controls }
import ./game
import ./ledger { Ledger }
import ./masthead { Masthead }
import ./planner { Planner }
import ./playback
import ./scene { Scene }
import ./speaker { Speaker, WebAudio }
import ./verdict { Milestone, Verdict }

with Speaker = WebAudio {}

// No handler can start a sound but through the function that checks who's above ground.
claim never uses Speaker.play except [playback.play_year]

view Page() {
  <main class="dark">
    <Masthead/>
    <Scene/>
    <Chronicle/>
    if game.dynasty.is_over() and not playback.is_playing {
      <Verdict/>
    } else {
      <Milestone/>
      <Controls/>
      <div>
        <NextCommissions/>
        <Planner/>
      </div>
    }
    <AllCommissions/>
    <Ledger/>
    <tooltips.Tooltips popup_class="tip"/>
    <dialog.ConfirmDialog/>
  </main>
}
