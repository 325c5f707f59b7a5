// The index card of whoever the clerk is considering.
import icons { Icon }
import ../attention
import ../duties
import ../game
import ../pictures/portraits { Portrait }
import ../rules/addresses { address }
import ../rules/evidence { Verdict, verdict }
import ../rules/letters { Letter }
import ../rules/people { Person }

pub view PersonCard(person: Person) {
  // At Christmas, that week's notes come before October's.
  live notes = game.notebook
    .filter(note => note.person == person)
    .sorted_by(note => note.season != game.week.season())

  <section id="person-card" class="person-card" aria-label="Index card" tabindex="-1">
    <header>
      <Portrait person={person} is_described={true}/>
      <div>
        <h2>{person.full_name()}</h2>
        <p><em>{person.occupation()}</em></p>
        <p>{person.whereabouts()}</p>
      </div>
    </header>
    <div class="known">
      <ul class="notes">
        for i, note in @notes key i {
          <li class.earlier={note.season != game.week.season()}>{note.words}</li>
        }
      </ul>
      <input
        aria-label="Your own note"
        placeholder="Pencil a note of your own…"
        maxlength="200"
        value={game.jotting_on(person)}
        on.input={game.jot(person, value)}
      />
      if attention.letter is some(letter) {
        <Comparison key={letter} letter={letter} person={person}/>
      }
    </div>
    if attention.letter is some(letter) { <BagButton letter={letter} person={person}/> }
  </section>
}

view BagButton(letter: Letter, person: Person) {
  <button
    class="primary"
    disabled={not game.week.can_bag(letter, person)}
    on.click={duties.bag(letter, person)}
  >
    if game.week.can_bag(letter, person) {
      "Bag it for {person.short_name()}"
    } else if game.week.returners(letter).has(person) {
      "Has sent this back once"
    } else {
      "No more bags this week"
    }
  </button>
}

// This is folded away, so that someone who likes the puzzle isn't given the answer.
view Comparison(letter: Letter, person: Person) {
  <details>
    <summary>"Check against the address"</summary>
    <ul class="comparison">
      for i, line in address(letter) key i {
        found = verdict(line, person, game.week.season(), game.week.leg)
        <li class="verdict-{found.name}">
          <VerdictIcon found={found}/>
          <span>"“{line.words}” {found.label}"</span>
        </li>
      }
    </ul>
  </details>
}

view VerdictIcon(found: Verdict) {
  match found {
    :fits => <Icon name={icons.check}/>
    :unknown => <Icon name={icons.circle_question_mark}/>
    :ruled_out => <Icon name={icons.x}/>
  }
}
