// The sorting slots, with a letter in each that's in use.
import browser
import ../attention
import ../rules/addresses { written }
import ../rules/letters { Letter }

const least_slots = 4

pub view Rack() {
  task follow_letter_in_hand {
    restart on attention.letter, attention.rack

    await next_draw()
    RackScroller.show_chosen_slot()
  }

  <section class="rack" aria-label="Sorting slots">
    <h2 class="caption">"To sort: {attention.rack.size}"</h2>
    <ul>
      for letter in attention.rack { <li><SlottedLetter letter={letter}/></li> }
      for _spare in attention.rack.size..least_slots { <li aria-hidden="true"></li> }
    </ul>
  </section>
}

// Measuring takes a real browser. This is a port so that a test with many runs can leave it out.
pub port RackScroller {
  show_chosen_slot()
}

pub data MeasuringScroller {}

pub MeasuringScroller is RackScroller {
  // This scrolls just the rack, where `Window.scroll_into_view` would move the page too.
  fn show_chosen_slot(self) {
    slot = document.query_selector(".rack li:has([aria-pressed=true])") else return
    rack = slot.parent_element else return
    (inner, outer) = (slot.get_bounding_client_rect(), rack.get_bounding_client_rect())
    rack.scroll_by(
      overhang(inner.left - outer.left, inner.right - outer.right),
      overhang(inner.top - outer.top, inner.bottom - outer.bottom),
    )
  }
}

// How far a slot sticks out of the rack, given how far each of its ends is past the rack's.
fn overhang(start: F64, end: F64) -> F64 { min(start, max(end, 0.0)) }

view SlottedLetter(letter: Letter) {
  <button
    class="plain slotted"
    aria-pressed={attention.letter == letter}
    on.click={attention.pick_up(letter)}
  >
    <span>{written(letter)}</span>
  </button>
}
