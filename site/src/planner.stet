// The desk at which a generation's eggs are divided.
import ./linking
import ./playback
import ./term_picker
import ./wood_card { WoodCard }
import ./woods { Wood }

pub view Planner() {
  <fieldset class="planner" aria-label="Plan" disabled={playback.is_playing}>
    <div class="woods">
      for wood in Wood.all { <WoodCard wood={wood}/> }
    </div>
    <footer>
      <term_picker.Legend/>
      <label>
        <input
          type="checkbox"
          role="switch"
          checked={linking.is_on}
          on.change={linking.set_on(checked)}
        />
        "Change every wood's term together"
      </label>
    </footer>
  </fieldset>
}
