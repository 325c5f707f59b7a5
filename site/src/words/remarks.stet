// What people write to the clerk when they've been given somebody else's letter.
import ../rules/letters { Letter }
import ../rules/people { Person }

pub fn on_returning(letter: Letter, person: Person) -> Literal {
  match letter.season {
    :october => october_refusal(letter.is_from_finch(), person)
    :christmas => christmas_refusal(letter, person)
  }
}

table october_refusal(is_from_finch: Bool, person: Person) -> Literal {
  true | :finch     => "This is from me. I have read it, and I must say that I do not see what the fellow is driving at."
  _    | :pike      => "Not mine. It went through the wash before I saw that, so I have ironed it."
  _    | :josiah    => "Not mine. The white is only flour."
  _    | :dora      => "This is not for me. I have corrected the spelling. Four out of ten, and see me about your sorting."
  _    | :samuel    => "No."
  _    | :loam      => "I read it to the bees, and none of us could make anything of it. Sorry it is sticky."
  _    | :finch     => "This has come down the wrong line. I hardly like to mention it. I hardly like to mention anything."
  _    | :gale      => "We have all erred and strayed like lost sheep, but seldom so far as this letter."
  _    | :mudd      => "Not for me, nor for anybody I have put away."
  _    | :bunce     => "Not ours, dear. The baby has had a corner of it."
  _    | :crake     => "I have examined this thoroughly, and there is nothing the matter with it but the recipient."
  _    | :blount    => "Wrong target. Correct your range and fire again."
  _    | :winnie    => "This is not for me and is very dull. May I have the stamp when you have finished?"
  _    | :edith     => "Wrong note. Go back to the beginning and take it more slowly."
  _    | :rudd      => "Not mine. The parrot has said what he thinks, but it can't go on a postcard."
  _    | :sprat     => "Not mine. It has only been round the one haddock."
  _    | :bellini   => "I have looked at it in every light, and it is not a likeness of me."
  _    | :constance => "This has been put on the wrong shelf. There is no fine on this occasion."
  _    | :fell      => "You are well off your course. Go about, and try again on the next tide."
}

table christmas_refusal(letter: Letter, person: Person) -> Literal {
  :dead_letter | :finch     => "This is from me. Do you mean that she has never had it? I have been bearing her silence like a man since October."
  :leap_year   | :constance => "This is from me. I did not wait nineteen years to write it in order to have it back by return."
  :licence     | :constance => "I can find no errata, but this is for Mr. Finch. Please do not lose it. I have bought a hat."
  _            | :pike      => "Not mine. I pegged it out to dry and it has frozen, so do not bend it."
  _            | :josiah    => "Not mine. Some of the white is flour and some is snow. You will find out which by the stove."
  _            | :dora      => "This is not for me. As it is the holidays, I have only underlined the mistakes. Yours is on the front."
  _            | :samuel    => "No. Merry Christmas."
  _            | :loam      => "The bees are asleep, and I did not think it worth waking them for this."
  _            | :finch     => "I fear that the points have frozen, and sent this to me. I meant to enclose a card. I may yet."
  _            | :gale      => "There is no room for it here. I am aware how that sounds, at this season."
  _            | :mudd      => "Not mine. I would have put it away for you, but the ground is like iron."
  _            | :bunce     => "Not ours, dear. It got into the mincemeat, and Mr. Bunce had it in his pie. He has had his wish."
  _            | :crake     => "It has been out in the cold, and has gone to the wrong chest. Keep it warm, and get a second opinion."
  _            | :blount    => "Not mine. Nobody likes a retreat through snow, but it must go back the way it came."
  _            | :winnie    => "This is not for me. I have shaken it and held it to the fire, and there is NO postal order."
  _            | :edith     => "Not mine. Still, it is the first thing to come to my door since Advent that did not sing flat."
  _            | :rudd      => "Not mine. The parrot wishes you the compliments of the season, or words to that effect."
  _            | :sprat     => "Not mine. It has been on the slab with the oysters, and is as fresh as when you sent it."
  _            | :bellini   => "A great deal of white, and then the wrong person. It is like all my pictures in this weather."
  _            | :constance => "This is not mine. The library is closed for the holiday, but I have made an exception and stamped it."
  _            | :fell      => "Visibility is poor, and you have run aground on my mat. I have floated you off."
}

pub fn on_passing(person: Person, to: Person) -> Text {
  name = to.full_name()
  match person {
    :pike =>
      "Not mine, but you learn a lot from washing. It has gone to {name} with the pillowcases."
    :josiah => "Not mine, though I know the sort of thing. The cart is taking it to {name}."
    :dora => "Not for me, but a near miss. I have sent a reliable child with it to {name}."
    :samuel => "Gave it to {name}."
    :loam => "Not mine, but one hears things. I have left it with {name}, and a jar of honey."
    :finch => "I have switched this over to {name}. I trust that was not forward of me."
    :gale => "I cannot say how I know, but I felt moved to carry this to {name}."
    :mudd => "Took it round to {name}, who was not pleased to see me. They never are."
    :bunce => "Not ours, dear, but everyone talks in a bakery. It has gone to {name} under a loaf."
    :crake => "Not my case, though I know the symptoms. I have referred it to {name}."
    :blount => "Intercepted in error. On good intelligence, have forwarded it to {name}."
    :winnie => "I read it all and DEDUCED it is for {name}. I took it myself and was given a bun."
    :edith => "Not mine, but I know everybody's business, and this is for {name}."
    :rudd => "Ferried it over to {name}. No charge, this once."
    :sprat => "I can see where this plot is going. I have slipped it to {name} with the kippers."
    :bellini => "Not for me, but I never forget a face, and this has the face of {name}."
    :constance => "Misfiled, but in the right section. I have reshelved it with {name}."
    :fell => "Found this adrift, and have piloted it in to {name}."
  }
}
