import widgets/tooltips
import ./controls { Controls }
import ./planner { Planner }

view Page() {
  <main class="dark">
    <h1>"The Seventeen Year Investment"</h1>
    <Controls/>
    <Planner/>
    <tooltips.Tooltips/>
  </main>
}
