// A name in a book, which brings up that person's card for as long as there's a desk to put it on.
import ../attention
import ../game
import ../rules/people { Person }

pub view NameLink(person: Person, name: Str) {
  if game.week.is_over() {
    <b>{name}</b>
  } else {
    <button
      class="link"
      aria-pressed={attention.person == person}
      on.click={attention.consider(person)}
    >
      {name}
    </button>
  }
}
