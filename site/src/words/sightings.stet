// What the clerk notices while passing each station. Those for leg 0 were left by the last clerk.
import ../rules/notes { Fact, Sighting }
import ../rules/people { Person }
import ../rules/timetable { Leg, Season }

// A sighting, but for the week that it's made in.
data Seen { leg: Leg, person: Person, fact: Fact, words: Literal }

fn seen(leg: Leg, person: Person, fact: Fact, words: Literal) -> Seen {
  Seen { leg, person, fact, words }
}

fn Seen.during(self, season: Season) -> Sighting {
  Sighting { season, leg: @leg, person: @person, fact: @fact, words: @words }
}

pub const sightings: List<Sighting> =
  in_october.map(it => it.during(:october)) + at_christmas.map(it => it.during(:christmas))

const in_october: List<Seen> = [
  seen(0, :loam, :affair(:spare_room), "Airs her spare room every day, for nobody."),
  seen(0, :samuel, :affair(:quarrel), "Has not spoken to his brother since 1897."),
  seen(0, :winnie, :affair(:bones), "Came out of the quarry with something long on a barrow."),
  seen(
    0,
    :edith,
    :affair(:umbrella),
    "Has lost an umbrella, and accuses everyone. Says what she thinks.",
  ),
  seen(0, :rudd, :clue(:mark(:parrot)), "Keeps a parrot. Do not repeat what it calls you."),
  seen(0, :fell, :affair(:language), "His old father swears out of the window on Sundays."),
  seen(
    1,
    :pike,
    :clue(:family_in(:portsmouth)),
    "Asks every train for news of her boy at Portsmouth.",
  ),
  seen(1, :josiah, :clue(:mark(:whistles)), "Whistles so loudly that our driver answered."),
  seen(1, :dora, :clue(:mark(:bicycle)), "Raced us to the crossing on her bicycle, and won."),
  seen(2, :crake, :clue(:mark(:motor_car)), "That was her motor-car in the hedge."),
  seen(2, :blount, :affair(:knitting), "Hid something woolly under The Times as we passed."),
  seen(2, :gale, :affair(:sleep), "His congregation has to be woken for the collection."),
  seen(
    2,
    :mudd,
    :affair(:lost_head),
    "Has hung a sack over the top of the stone knight, and looks guilty.",
  ),
  seen(3, :constance, :clue(:mark(:tall)), "Has to duck under the station lamp."),
  seen(3, :edith, :clue(:godchild_in(:leeds)), "Posts scales to a godson in Leeds."),
  seen(3, :rudd, :affair(:going_to_sea), "Has a card in his window: BOY WANTED."),
  seen(4, :dora, :affair(:queen), "Has invited the Palace to the school prize day."),
  seen(4, :samuel, :clue(:mark(:marrow)), "Wheels a marrow about with a rosette on it."),
  seen(4, :loam, :clue(:family_in(:cardiff)), "Sends honey to her people in Cardiff."),
  seen(5, :gale, :clue(:mark(:bicycle)), "Got his surplice caught in his bicycle chain."),
  seen(5, :bunce, :clue(:family_in(:cardiff)), "Swaps recipes with a sister in Cardiff."),
  seen(6, :sprat, :affair(:manuscript), "Is writing a novel on the wrapping paper."),
  seen(6, :rudd, :affair(:debt), "Says that a certain signalman never paid his fare."),
  seen(6, :fell, :clue(:mark(:tall)), "So tall that ships steer by him."),
  seen(7, :finch, :clue(:mark(:whistles)), "Whistles the regatta waltz when he thinks he's alone."),
  seen(
    7,
    :dora,
    :clue(:family_in(:bath)),
    "Is one of the Bath Wards, and no relation of the others.",
  ),
  seen(8, :bunce, :affair(:specimen), "Has the heaviest baby in the county, and will tell you so."),
  seen(8, :crake, :affair(:mixture), "Nobody can read her prescriptions, including her."),
  seen(
    9,
    :bellini,
    :affair(:photograph),
    "Has kept every plate that he ever exposed, regattas and all.",
  ),
  seen(
    10,
    :josiah,
    :affair(:accident),
    "Is a millstone short, and turns pale if you mention June.",
  ),
  seen(
    11,
    :winnie,
    :clue(:family_in(:dublin)),
    "Expects a shilling from Dublin, and has already spent it.",
  ),
  seen(11, :blount, :clue(:family_in(:dublin)), "Has a cousin in Dublin, whom he outranks."),
  seen(12, :constance, :affair(:mr_finch), "Stands at her gate at dusk, looking up the line."),
]

const at_christmas: List<Seen> = [
  seen(0, :sprat, :affair(:souls), "Has run out of soles, and is calling the dabs young ones."),
  seen(
    0,
    :gale,
    :affair(:souls),
    "Has put out forty more hassocks, and prays for souls to go on them.",
  ),
  seen(0, :winnie, :affair(:goose), "The family's goose has vanished, and her wardrobe hisses."),
  seen(1, :loam, :affair(:goose), "Has fattened a goose, and goes about with a copper lid."),
  seen(1, :dora, :clue(:mark(:skates)), "Skates round the pond backward, calling the register."),
  seen(
    1,
    :samuel,
    :affair(:hind_legs),
    "Works among the hind legs of horses, and prefers it to company.",
  ),
  seen(
    1,
    :samuel,
    :clue(:family_in(:york)),
    "Sends his aunt in York a poker every year. She has thirty.",
  ),
  seen(2, :mudd, :clue(:mark(:cornet)), "Practises the cornet down a grave, out of consideration."),
  seen(2, :bunce, :affair(:pudding), "Has a gap in her window, just the shape of a pudding."),
  seen(3, :bellini, :clue(:mark(:cornet)), "Plays the cornet with his head under the black cloth."),
  seen(3, :edith, :clue(:mark(:skates)), "Skates in strict time, and shouts at those who drag."),
  seen(
    3,
    :fell,
    :affair(:low_note),
    "Keeps something on the rock that has one low note, and calls it Bertha.",
  ),
  seen(
    4,
    :dora,
    :affair(:angel),
    "Needs an angel for the school tableau. The last one bit a shepherd.",
  ),
  seen(
    5,
    :crake,
    :affair(:squeak),
    "Comes in the night with a bag, and is blamed for what she leaves.",
  ),
  seen(
    5,
    :blount,
    :clue(:mark(:father_christmas)),
    "Is Father Christmas at the almshouses, and inspects the stockings.",
  ),
  seen(
    6,
    :rudd,
    :clue(:mark(:father_christmas)),
    "Goes round as Father Christmas, by boat, in his own beard.",
  ),
  seen(7, :dora, :affair(:slide), "Goes out to the playground last thing at night with a kettle."),
  seen(
    8,
    :crake,
    :clue(:mark(:skates)),
    "Does her rounds on skates, and makes patients on the way.",
  ),
  seen(
    8,
    :mudd,
    :affair(:dinner),
    "Would like to be asked to dinner. People only think of him afterward.",
  ),
  seen(9, :fell, :affair(:tides), "Draws up the tide tables, and is hurt if the sea is late."),
  seen(10, :pike, :affair(:ghost), "Was heard talking to a white figure, out by her washing line."),
  seen(11, :crake, :affair(:pheasants), "Is expecting pheasants, and has made the bread sauce."),
  seen(
    12,
    :bellini,
    :affair(:hind_legs),
    "Keeps a pair of dappled hind legs in camphor, and sighs.",
  ),
  seen(
    13,
    :josiah,
    :affair(:ghost),
    "Came off the night shift white all over, and a carter fainted.",
  ),
]
