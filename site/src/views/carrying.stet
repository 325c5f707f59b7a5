// Carrying the letter in hand to a house, with a mouse or a finger.
import browser
import extra/sortable/dragging
import ../attention
import ../duties
import ../game
import ../rules/letters { Letter }
import ../rules/people { Person }
import ./envelope { Envelope }

// Whose house the letter is being held over.
pub var target: Person? = none

pub view Carriable(letter: Letter, children: view()) {
  live drag = dragging.drag<Letter>(on.drop: put_down(letter, @drag.pointer))

  // This looks on every frame, since the houses can scroll or change under a pointer that's still.
  task aim {
    run while @drag.is_lifted

    on_exit(() => @target = none)
    loop {
      @target = resident_at(@drag.pointer)
      _ = await Window.next_frame()
    }
  }

  task cancel_on_escape {
    run while @drag.is_lifted

    await Window.wait_for_key("Escape")
    @drag.stop()
  }

  <div
    class="grip"
    class.lifted={@drag.is_lifted}
    on.pointerdown={@drag.begin(letter, event.handle)}
    on.touchmove={if @drag.is_lifted { event.prevent_default() }}
  >
    children()
  </div>
  if @drag.is_lifted {
    <div
      class="carried"
      aria-hidden="true"
      style.left="{@drag.pointer.x}px"
      style.top="{@drag.pointer.y}px"
    >
      <Envelope letter={letter}/>
    </div>
  }
}

fn resident_at(point: dragging.Point) -> Person? {
  element = try document.element_from_point(point.x, point.y)
  house = try element.closest(".house")
  Person.from_name(try house.id.strip_prefix("house-"))
}

fn put_down(letter: Letter, point: dragging.Point) {
  person = resident_at(point) else return
  if game.week.can_bag(letter, person) {
    duties.bag(letter, person)
  } else {
    // Their card says why they can't have it.
    attention.consider(person)
  }
}
