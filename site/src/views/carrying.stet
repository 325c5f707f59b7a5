// Carrying the letter in hand to a house, with a mouse or a finger.
import browser
import extra/sortable/dragging
import ../attention
import ../duties
import ../game
import ../rules/letters { Letter }
import ../rules/people { Person }
import ./envelope { Envelope }

// Whose house the letter is being held over.
pub var target: Person? = none

// A letter can leave the desk in the middle of a drag, if another tab sorts it.
task forget_target {
  restart on attention.letter

  @target = none
}

pub view Carriable(letter: Letter, children: view()) {
  live drag = dragging.drag<Letter>(
    on.lift: aim(),
    on.follow: aim(),
    on.drop: put_down(letter),
    on.cancel: @target = none,
  )

  fn aim() { @target = resident_at(@drag.pointer) }

  task cancel_on_escape {
    run while @drag.is_lifted

    await Window.wait_for_key("Escape")
    @target = none
    @drag.stop()
  }

  <div
    class="grip"
    class.lifted={@drag.is_lifted}
    on.pointerdown={@drag.begin(letter, event.handle)}
    on.touchmove={if @drag.is_lifted { event.prevent_default() }}
  >
    children()
  </div>
  if @drag.is_lifted {
    <div
      class="carried"
      aria-hidden="true"
      style.left="{@drag.pointer.x}px"
      style.top="{@drag.pointer.y}px"
    >
      <Envelope letter={letter}/>
    </div>
  }
}

fn resident_at(point: dragging.Point) -> Person? {
  element = try document.element_from_point(point.x, point.y)
  house = try element.closest(".house")
  Person.from_name(try house.id.strip_prefix("house-"))
}

fn put_down(letter: Letter) {
  person = @target.take() else return
  if game.week.can_bag(letter, person) {
    duties.bag(letter, person)
  } else {
    // Their card says why they can't have it.
    attention.consider(person)
  }
}
