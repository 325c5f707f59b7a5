// The sorting slots, with a letter in each that's in use.
import ../attention
import ../rules/addresses { address, written }
import ../rules/letters { Letter }

const least_slots = 4

pub view Rack() {
  <section class="rack" aria-label="Sorting slots">
    <h2 class="caption">"To sort: {attention.rack.size}"</h2>
    <ul>
      for letter in attention.rack { <li><SlottedLetter letter={letter}/></li> }
      for _spare in attention.rack.size..least_slots { <li aria-hidden="true"></li> }
    </ul>
  </section>
}

view SlottedLetter(letter: Letter) {
  <button
    class="plain slotted"
    aria-label={written(letter)}
    aria-pressed={attention.letter == letter}
    on.click={attention.pick_up(letter)}
  >
    <span>{address(letter)[0].words}</span>
  </button>
}
