import widgets/tooltips
import ./chronicle { Chronicle }
import ./controls { Controls }
import ./ledger { Ledger }
import ./masthead { Masthead }
import ./planner { Planner }
import ./scene { Scene }
import ./speaker { Speaker, WebAudio }

with Speaker = WebAudio {}

view Page() {
  <main class="dark">
    <Masthead/>
    <Scene/>
    <Chronicle/>
    <Controls/>
    <Planner/>
    <Ledger/>
    <tooltips.Tooltips/>
  </main>
}
