// The last words of a week.
import ../rules/report { Ending, Standing }

pub table headline(ending: Ending) -> Literal {
  :engaged          => "She said yes"
  :proposal_astray  => "He asked, and she never heard"
  :still_meaning_to => "Mr. Finch is still meaning to"
}

pub table epilogue(ending: Ending) -> Literal {
  :engaged          => "It rained on Sunday, and Miss Ward held the umbrella, since he couldn't reach. A slice of cake has come, addressed to “The Clerk Who Got It Wrong, The Train”. It reached you at the first attempt."
  :proposal_astray  => "After nineteen years he wrote it down, and it is still in your van. Miss Ward stood at her gate until the lamps were lit. Mr. Noakes is not speaking to you."
  :still_meaning_to => "He has the umbrella, she has the rain, and next October will make it twenty years. If only the wrong person had answered one of his letters by Thursday."
}

pub table memorandum(standing: Standing) -> Literal {
  :hoarder    => "You are reminded that the letters are not yours to keep."
  :model      => "Every letter reached its owner. Nothing whatever has happened in the valley."
  :haphazard  => "Some irregularities, of the kind to be expected on a moving train."
  :meddler    => "Errors are up, and so is the sale of postcards. We are looking into it, slowly."
  :providence => "The worst sorting in the history of the service. The valley has petitioned to keep you."
}
