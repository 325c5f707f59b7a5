// The sorting desk, with the letter that's in hand.
import icons { Icon }
import ../attention
import ../game
import ../rules/letters { Letter }
import ./carrying { Carriable }
import ./envelope { Envelope }
import ./person_card { PersonCard }
import ./rack { Rack }

pub view Desk() {
  <div class="desk" tabindex="-1">
    <Rack/>
    if attention.letter is some(letter) {
      <LetterInHand key={letter} letter={letter}/>
    } else {
      <p class="vacant">"Everything is sorted." <br/> "Fling the bag when you're ready."</p>
    }
    if attention.person is some(person) {
      <PersonCard key={person} person={person}/>
    } else {
      <p class="vacant">
        "Choose a house to see who lives there."
        if attention.letter is not none { <br/> "Or drag the letter straight to it." }
      </p>
    }
  </div>
}

view LetterInHand(letter: Letter) {
  var is_lit = false

  <section class="in-hand" aria-label="The letter in hand">
    <Carriable letter={letter}>
      <Envelope letter={letter} returners={game.week.returners(letter)} is_lit={@is_lit}/>
    </Carriable>
    <button class="brass" on.click={@is_lit = not @is_lit}>
      <Icon name={icons.lamp}/>
      if @is_lit { "Lower it again" } else { "Hold it to the lamp" }
    </button>
  </section>
}
