import widgets/tooltips
import ./controls { Controls }
import ./masthead { Masthead }
import ./planner { Planner }
import ./scene { Scene }
import ./speaker { Speaker, WebAudio }

with Speaker = WebAudio {}

view Page() {
  <main class="dark">
    <Masthead/>
    <Scene/>
    <Controls/>
    <Planner/>
    <tooltips.Tooltips/>
  </main>
}
