// The rules, for a player who asks.
import icons { Icon }
import widgets/dialog
import ./broods { first_year, last_year }

pub view HelpButton() {
  var is_open = false

  <button class="ghost" on.click={@is_open = true}><Icon name={icons.book_open}/>"Rules"</button>
  if @is_open {
    <dialog.Dialog aria-label="Rules" on.close={@is_open = false}>
      <Rules/>
      <button class="primary" on.click={@is_open = false}>"Back to the woods"</button>
    </dialog.Dialog>
  }
}

view Rules() {
  <div class="rules" tabindex="-1" autofocus>
    <h2>"Advice to a young investor"</h2>
    <p>
      "Two great broods, of 13 and 17 years, sang together in {first_year}, and not again until "
      "{last_year}. You have that long to raise a summer that a million cicadas survive."
    </p>
    <p>
      <b>"Patience pays. "</b>
      "A brood emerges in exactly the year you choose. Each survivor lays 1 egg after one year "
      "underground, and 4.2 after seventeen. Eggs that you don't bury are lost."
    </p>
    <p>
      <b>"Birds get full. "</b>
      "They eat up to their appetite, from each brood by its size. So a small brood is wiped out, "
      "and a large one hardly notices. Move into a bigger wood when its birds are few."
    </p>
    <p>
      <b>"Feasts make birds. "</b>
      "A summer of over twice a wood's usual appetite feeds a boom there. It builds for three "
      "years, and is gone in thirteen."
    </p>
    <p>
      <b>"Overlaps blur. "</b>
      "When broods of different terms survive one summer in the same wood, some interbreed. Those "
      "leave one egg each, which they bury themselves, on terms around their own average."
    </p>
    <p>
      <b>"Commissions plant trees. "</b>
      "Each of the ten wants so many survivors in one wood and year, from broods that you buried for "
      "10 years or more. Those that interbreed count, but hybrids and shorter terms don't. Meet one, "
      "and that wood's room grows for good by half its starting room, with no more birds. "
      "Missing one costs nothing."
    </p>
    <p>
      <b>"Stay on course. "</b>
      "A commission that's on course will be met if you bury this plan and nothing more in its wood. "
      "A later brood can spoil it by feeding a boom, so Let it ride stops before habit would do that."
    </p>
    <p>
      <b>"Listen. "</b>
      "Only broods above ground are heard. Bigger broods are louder, longer terms sing deeper, and "
      "hybrids are out of tune. If any cicadas survive in a commission's wood and year, they close the "
      "summer with three rising notes if it's met, or two falling notes if it's missed."
    </p>
  </div>
}
