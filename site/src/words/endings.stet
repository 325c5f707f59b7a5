// The last words of a week.
import ../rules/report { Ending, Standing }
import ../rules/timetable { Season }

pub table headline(ending: Ending) -> Literal {
  :engaged          => "She said yes"
  :proposal_astray  => "He asked, and she never heard"
  :still_meaning_to => "Mr. Finch is still meaning to"
  :married          => "Married on Boxing Day"
  :wedding_put_off  => "The wedding is put off"
  :heard_at_last    => "She heard at last, and said yes"
  :still_unheard    => "She has still not heard"
  :he_said_yes      => "She asked, and he said yes"
  :leap_year_lost   => "She asked, and he never heard"
}

pub table epilogue(ending: Ending) -> Literal {
  :engaged          => "It rained on Sunday, and Miss Ward held the umbrella, since he couldn't reach. A slice of cake has come, addressed to “The Clerk Who Got It Wrong, The Train”. It reached you at the first attempt."
  :proposal_astray  => "After nineteen years he wrote it down, and it is still in your van. Miss Ward stood at her gate until the lamps were lit. Mr. Noakes is not speaking to you."
  :still_meaning_to => "He has the umbrella, she has the rain, and next October will make it twenty years. If only the wrong person had answered one of his letters by Thursday."
  :married          => "The licence was in order, and Mr. Finch said “I will” at the first attempt. They left under the umbrella, which is now common property. A pew was kept for you and Mr. Noakes, and you sat in the wrong one."
  :wedding_put_off  => "The cake was iced and the hat was bought, but the licence is still in your van. The vicar can do nothing before Easter. Miss Ward says that she is good at waiting. Mr. Noakes has moved your stool into the draught."
  :heard_at_last    => "It took him nineteen years, and the Post Office ten weeks. It took her four minutes. They have been seen on the sea front under one umbrella, in the thick of the snow, and neither had noticed the weather."
  :still_unheard    => "It has been down the valley twice now, and it is still in your van. He takes her silence for an answer, and she takes his for the usual thing. The Dead Letter Office has kept its place."
  :he_said_yes      => "She walked up the line to have it confirmed, and went down on one knee, which brought them level. The 4.15 was held for fifty minutes, and nobody complained. He is to keep the umbrella, and she is to be let under it."
  :leap_year_lost   => "The year ran out with her letter still in your van. Mr. Finch saw it out by his signal, with the umbrella, and made his usual resolution. The next leap year is 1912."
}

pub table memorandum(standing: Standing, season: Season) -> Literal {
  :hoarder    | _          => "You are reminded that the letters are not yours to keep."
  :model      | :october   => "Every letter reached its owner. Nothing whatever has happened in the valley."
  :model      | :christmas => "Every letter reached its owner. At Christmas this is without precedent, and must not be expected again."
  :haphazard  | _          => "Some irregularities, of the kind to be expected on a moving train."
  :meddler    | _          => "Errors are up, and so is the sale of postcards. We are looking into it, slowly."
  :providence | _          => "The worst sorting in the history of the service. The valley has petitioned to keep you."
}
