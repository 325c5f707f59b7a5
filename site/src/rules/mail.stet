// Which of a week's letters get written.
import ./deliveries { Delivery }
import ./legacy { Legacy }
import ./letters { Letter }

// Each week's mail depends on one thing.
pub type Mail = october(is_finch_encouraged: Bool) | christmas(Legacy)

pub fn mail_after(deliveries: [Delivery], legacy: Legacy?) -> Mail {
  if legacy is some(left) { :christmas(left) } else { :october(deliveries.any(encourages_finch)) }
}

// Left to himself, Mr. Finch will never propose. It takes an answer from the wrong person.
pub fn encourages_finch(delivery: Delivery) -> Bool {
  delivery.letter.is_from_finch() and delivery.outcome() == :stranger_answered
}

pub fn is_written(letter: Letter, mail: Mail) -> Bool {
  match mail {
    :christmas(legacy) => legacy.brings(letter)
    :october(is_finch_encouraged) => match letter {
      :proposal => is_finch_encouraged
      :weather => not is_finch_encouraged
      else => letter.season == :october
    }
  }
}
