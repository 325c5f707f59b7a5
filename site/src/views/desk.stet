// The sorting desk, with the letter that's in hand.
import icons { Icon }
import ../attention
import ../game
import ../rules/letters { Letter }
import ./envelope { Envelope }
import ./rack { Rack }

pub view Desk() {
  <div class="desk" tabindex="-1">
    <Rack/>
    if attention.letter is some(letter) {
      <LetterInHand key={letter} letter={letter}/>
    } else {
      <p class="all-sorted">"Everything is sorted." <br/> "Fling the bag when you're ready."</p>
    }
  </div>
}

view LetterInHand(letter: Letter) {
  var is_lit = false

  <section class="in-hand" aria-label="The letter in hand">
    <div class="grip">
      <Envelope letter={letter} returners={game.week.returners(letter)} is_lit={@is_lit}/>
    </div>
    <button class="brass" on.click={@is_lit = not @is_lit}>
      <Icon name={icons.lamp}/>
      if @is_lit { "Lower it again" } else { "Hold it to the lamp" }
    </button>
  </section>
}
