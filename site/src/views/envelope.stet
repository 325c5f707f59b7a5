// The face of an envelope, or what shows through it against the lamp.
import ../pictures/postage { Postage }
import ../rules/addresses { address }
import ../rules/letters { Letter }
import ../rules/people { Person }
import ../words/contents { message, sender }

const paper_count = 4

pub view Envelope(letter: Letter, returners: [Person] = [], is_lit: Bool = false) {
  <div
    class="envelope paper-{Int(letter.postmark) % paper_count} hand-{sender(letter).hand.name}"
    class.lit={is_lit}
  >
    if is_lit {
      <blockquote class="message">
        <p>{message(letter)}</p>
        <footer>{sender(letter).name}</footer>
      </blockquote>
    } else {
      <div class="postage"><Postage town={letter.postmark.label} leg={letter.leg}/></div>
      if not returners.is_empty() {
        <p class="endorsement">
          "Not for {returners.map(person => person.short_name()).join(", or ")}"
        </p>
      }
      <div class="address">
        for i, line in address(letter) key i { <p>{line.words}</p> }
      </div>
    }
  </div>
}
