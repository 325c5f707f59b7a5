// The face of an envelope, or what shows through it against the lamp.
import ../pictures/postage { Postage }
import ../rules/addresses { address }
import ../rules/letters { Letter }
import ../rules/people { Person }
import ../words/contents { message, sender }

const paper_count = 4

pub view Envelope(letter: Letter, returners: [Person] = [], is_lit: Bool = false) {
  <div
    class="envelope paper-{Int(letter.postmark) % paper_count} hand-{sender(letter).hand.name}"
    class.lit={is_lit}
  >
    if is_lit {
      <blockquote class="message">
        <p>{message(letter)}</p>
        <footer>{sender(letter).name}</footer>
      </blockquote>
    } else {
      (season, leg) = letter.posted()
      <div class="postage"><Postage town={letter.postmark.label} season={season} leg={leg}/></div>
      if not returners.is_empty() { <p class="endorsement">{endorsement(returners)}</p> }
      <div class="address">
        for i, line in address(letter) key i { <p>{line.words}</p> }
      </div>
    }
  </div>
}

// There's room above the address for this many names. The notes have the rest.
const most_names = 4

fn endorsement(returners: [Person]) -> Text {
  var names = returners.map(person => person.short_name())
  if names.size > most_names {
    names.truncate(most_names)
    names.push((returners.size - most_names).with_noun("other", "others"))
  }

  "Not for {names.join(", or ")}"
}
