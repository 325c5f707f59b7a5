// The three mailbags, and the button that flings the next one.
import icons { Icon }
import ../attention
import ../duties
import ../game
import ../pictures/sack { Sack }
import ../rules/addresses { written }
import ../rules/letters { Letter }
import ../rules/timetable { next_call }
import ../rules/valley { Station }

pub view Bags() {
  <section class="bags" aria-label="Mailbags" tabindex="-1">
    for station in Station.all { <Bag station={station}/> }
    <button
      id="fling"
      class="brass fling"
      class.ready={attention.rack.is_empty()}
      on.click={duties.fling()}
    >
      <strong>"Fling the bag"</strong>
      " at {game.week.station().label}"
    </button>
  </section>
}

view Bag(station: Station) {
  live letters = game.week.letters_in(:bag(station))
  live call = next_call(game.week.leg, station)

  <div id="bag-{station.name}" class="bag" class.next={@call == :next}>
    <div class="sack" key={@letters.size}><Sack is_full={not @letters.is_empty()}/></div>
    <div>
      <h2>{station.label}</h2>
      <p>{@call.label}</p>
      <ul>
        for letter in @letters { <li><Tag letter={letter}/></li> }
      </ul>
    </div>
  </div>
}

view Tag(letter: Letter) {
  if game.week.places.get(letter) is some(:bagged_for(person)) {
    <button
      class="plain tag"
      aria-label="Take back “{written(letter)}”, bagged for {person.short_name()}"
      data-tip="Take back “{written(letter)}”"
      on.click={duties.take_back(letter)}
    >
      {person.short_name()}
      <Icon name={icons.undo_2}/>
    </button>
  }
}
