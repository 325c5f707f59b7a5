// A week's work in the van: where every letter is, and the moves that the clerk can make.
import ./deliveries { Delivery }
import ./legacy { Legacy }
import ./letters { Letter }
import ./mail { Mail, encourages_finch, is_written, mail_after }
import ./people { Person }
import ./reactions { reaction }
import ./stories { Story }
import ./timetable { Leg, Season, last_leg, leg_count, legs_a_day, next_call, station_on }
import ./valley { Station }

part proofs/week

// A letter in a bag is labelled with a name, which also says whose station's bag that is.
pub type Place = slot | bagged_for(Person) | house(Person)

// Somewhere to look for letters. The rack has a sorting slot for each letter that's in it.
pub type Holder = rack | bag(Station) | house(Person)

fn Place.holder(self) -> Holder {
  match self {
    :slot => :rack
    :bagged_for(person) => :bag(person.station)
    :house(person) => :house(person)
  }
}

pub type Week {
  // What October has left to this week. In October itself, that's none.
  pub readonly legacy: Legacy?,
  pub readonly leg: Leg,
  // A letter has no place until it has been posted.
  pub readonly places: Map<Letter, Place>,
  pub readonly deliveries: List<Delivery>,
}
  // Nobody keeps a letter that couldn't concern them.
  claim every letter, place in @places {
    if place is :house(person) { letter.subject.concerns(person) }
  }
  // A letter has a place from the leg on which it's due aboard, and not before.
  claim every letter: Letter {
    @places.has(letter) == is_due(letter, @leg, @deliveries, @legacy)
  }
  // Each delivery was of a letter that had come aboard, on a call at its reader's station.
  claim every delivery in @deliveries {
    @places.has(delivery.letter)
      and delivery.letter.leg <= delivery.leg <= @leg
      and delivery.leg < leg_count
      and station_on(delivery.leg) == delivery.reader.station
  }
  // A letter that has been answered is in the house of whoever answered it.
  claim every delivery in @deliveries {
    if delivery.answerer() is some(person) {
      @places.get(delivery.letter) == some(Place.house(person))
    }
  }
  // A letter in a house has been answered just once, and any other not at all.
  claim every letter: Letter {
    @deliveries.count(delivery => delivery.letter == letter and delivery.answerer() is not none)
      == (if @places.get(letter) is some(:house(_)) { 1 } else { 0 })
  }
  // No letter is stranded in a bag that will never be flung, or sent to the same door twice.
  claim every letter, place in @places {
    if place is :bagged_for(person) {
      next_call(@leg, person.station) != :no_more
        and not has_seen(person, letter, @deliveries, @legacy)
    }
  }
  // No move, even one that's added later, turns back the train, undoes a delivery or changes
  // what October left.
  claim every method {
    @legacy == old @legacy
      and @leg >= old @leg
      and @deliveries.size >= old @deliveries.size
      and @deliveries[..old @deliveries.size] == old @deliveries
  }

// In October, Friday's letter from Mr. Finch is the proposal if a stranger had answered him by
// Thursday night, and is otherwise about the weather.
spec fn is_due(letter: Letter, leg: Leg, deliveries: [Delivery], legacy: Legacy?) -> Bool {
  if legacy is some(left) { return letter.leg <= leg and left.brings(letter) }
  was_encouraged = any delivery in deliveries {
    delivery.leg < 4 * legs_a_day
      and delivery.letter.is_from_finch()
      and delivery.outcome() == :stranger_answered
  }

  letter.season == :october
    and letter.leg <= leg
    and letter != (if was_encouraged { Letter.weather } else { Letter.proposal })
}

spec fn has_seen(person: Person, letter: Letter, deliveries: [Delivery], legacy: Legacy?) -> Bool {
  (letter == :dead_letter and legacy is some(left) and left.proposal_returners.has(person))
    or any delivery in deliveries { delivery.letter == letter and delivery.reader == person }
}

pub fn Week.new(take legacy: Legacy?) -> Week {
  claim result.legacy == legacy and result.leg == 0 and result.deliveries.is_empty()
  claim every _, place in result.places { place == :slot }

  var places = Map<Letter, Place>()
  take_on_mail(edit places, 0, mail_after([], legacy))
  Week { legacy, leg: 0, places, deliveries: [] }
}

pub fn Week.season(self) -> Season {
  if @legacy is none { :october } else { :christmas }
}

pub fn Week.is_over(self) -> Bool { @leg == leg_count }

pub fn Week.station(self) -> Station { station_on(@leg) }

pub fn Week.letters_in(self, holder: Holder) -> List<Letter> {
  Letter.all.filter(letter => @places.get(letter)?.holder() == holder)
}

// A letter that's due aboard is listed once by one bag, house or rack, and by no other. Until then
// it's listed by none.
pub proof fn is_in_exactly_one_place(week: Week, letter: Letter, holder: Holder) {
  spec copies = week.letters_in(holder).count(other => other == letter)
  claim if is_due(letter, week.leg, week.deliveries, week.legacy) {
    week.places.get(letter) is some(place) and copies == (if holds(holder, place) { 1 } else { 0 })
  } else {
    copies == 0
  }

  lists_once(week, letter, holder)
}

spec fn holds(holder: Holder, place: Place) -> Bool {
  match holder {
    :rack => place == :slot
    :bag(station) => place is :bagged_for(person) and person.station == station
    :house(person) => place == :house(person)
  }
}

// Everyone who has sent this letter back, in the order that they did.
pub fn Week.returners(self, letter: Letter) -> List<Person> {
  claim every person: Person {
    result.has(person)
      == ((letter == :dead_letter and @legacy is some(left) and left.proposal_returners.has(person))
        or any delivery in @deliveries {
          delivery.letter == letter
            and delivery.reader == person
            and delivery.outcome() == :returned
        })
  }

  earlier = @legacy?.returners_in_october(letter) else []
  earlier
    + @deliveries
      .filter(delivery => delivery.letter == letter and delivery.outcome() == :returned)
      .map(delivery => delivery.reader)
}

pub fn Week.is_in_van(self, letter: Letter) -> Bool {
  @places.get(letter) is some(:slot | :bagged_for(_))
}

pub fn Week.can_bag(self, letter: Letter, person: Person) -> Bool {
  claim result
    == (@places.get(letter) is some(:slot | :bagged_for(_))
      and next_call(@leg, person.station) != :no_more
      and not has_seen(person, letter, @deliveries, @legacy))

  @is_in_van(letter)
    and next_call(@leg, person.station) != :no_more
    and not @returners(letter).has(person)
}

// Labels a letter for someone and puts it in their station's bag, if it can be.
pub fn Week.bag(edit self, letter: Letter, person: Person) {
  claim every other: Letter {
    @places.get(other)
      == if other == letter and old @can_bag(letter, person) {
        some(Place.bagged_for(person))
      } else {
        old @places.get(other)
      }
  }

  claim if old @places.get(letter) is none | some(:house(_)) { identical(self, old self) }
  claim @leg == old @leg and @deliveries == old @deliveries

  if @can_bag(letter, person) { @places[letter] = :bagged_for(person) }
}

// Takes a letter out of a bag that hasn't been flung, and puts it back in the rack.
pub fn Week.take_back(edit self, letter: Letter) {
  claim every other: Letter {
    @places.get(other)
      == if other == letter and old @places.get(letter) is some(:bagged_for(_)) {
        some(Place.slot)
      } else {
        old @places.get(other)
      }
  }

  claim @leg == old @leg and @deliveries == old @deliveries

  if @places.get(letter) is some(:bagged_for(_)) { @places[letter] = :slot }
}

// Flings out this station's bag, and runs on to the next.
pub fn Week.fling(edit self) {
  // No letter is lost, and only those in this station's bag move.
  claim if old @is_over() {
    identical(self, old self)
  } else {
    every letter, place in old @places {
      @places.get(letter) == after_fling(letter, place, old @leg)
    }
  }

  // The train moves on by one station, and whatever comes aboard goes in the rack.
  claim @leg == min(old @leg + 1, leg_count)
  claim every letter, place in @places { old @places.has(letter) or place == :slot }

  // Each letter in this station's bag is recorded as delivered to the name on its label, and
  // nothing else is.
  claim @deliveries
    == old @deliveries
      + Letter.all.filter_map(letter => delivery_due(letter, old @places.get(letter), old @leg))

  if @is_over() { return }
  @deliver_bag()
  @run_on()
}

fn Week.deliver_bag(edit self) {
  proved require not @is_over()
  claim @leg == old @leg
  claim every letter: Letter { @places.has(letter) == old @places.has(letter) }
  claim @is_bag_empty()
  claim every letter, place in old @places {
    @places.get(letter) == after_fling(letter, place, @leg)
  }

  claim @deliveries
    == old @deliveries
      + Letter.all.filter_map(letter => delivery_due(letter, old @places.get(letter), old @leg))

  for at, letter in Letter.all {
    invariant @leg == old @leg
    invariant every other: Letter { @places.has(other) == old @places.has(other) }
    invariant every other, place in old @places {
      @places.get(other) == (if Int(other) < at { after_fling(other, place, @leg) } else { place })
    }

    invariant @deliveries
      == old @deliveries + Letter.all[..at].filter_map(
        other => delivery_due(other, old @places.get(other), old @leg)
      )

    @deliver_if_due(letter)
  }

  prove every letter: Letter {
    if @places.get(letter) is some(:bagged_for(person)) { person.station != @station() }
  } by {
    prove Int(letter) < Letter.all.size
    prove if @places.has(letter) {
      old @places.get(letter) is some(place)
        and @places.get(letter) == after_fling(letter, place, @leg)
    }
  }
}

fn Week.run_on(edit self) {
  proved require not @is_over(), @is_bag_empty()
  claim @leg == old @leg + 1 and @deliveries == old @deliveries
  claim every letter, place in old @places { @places.get(letter) == place }
  claim every letter, place in @places { old @places.has(letter) or place == :slot }

  mail = mail_after(@deliveries, @legacy)
  prove every letter: Letter {
    is_due(letter, @leg + 1, @deliveries, @legacy)
      == (@places.has(letter) or (letter.leg == @leg + 1 and is_written(letter, mail)))
  } by {
    falls_due(self, letter)
  }

  @leg += 1
  take_on_mail(edit @places, @leg, mail)
}

spec fn Week.is_bag_empty(self) -> Bool {
  every _, place in @places {
    if place is :bagged_for(person) { person.station != @station() }
  }
}

spec fn after_fling(letter: Letter, place: Place, leg: Leg) -> Place {
  claim if result is :bagged_for(person) { person.station != station_on(leg) }

  :bagged_for(reader) = place else return place
  if reader.station != station_on(leg) { return place }
  match reaction(letter, reader) {
    :answers => :house(reader)
    :passes_to(other) => :house(other)
    :returns => :slot
  }
}

spec fn delivery_due(letter: Letter, place: Place?, leg: Leg) -> Delivery? {
  some(:bagged_for(reader)) = place else return none
  if reader.station == station_on(leg) { Delivery { letter, reader, leg } } else { none }
}

fn Week.deliver_if_due(edit self, letter: Letter) {
  proved require not @is_over()
  claim @leg == old @leg
  claim @deliveries
    == if delivery_due(letter, old @places.get(letter), @leg) is some(delivery) {
      old @deliveries + [delivery]
    } else {
      old @deliveries
    }

  claim every other: Letter {
    @places.get(other)
      == if other == letter and old @places.get(other) is some(place) {
        some(after_fling(letter, place, @leg))
      } else {
        old @places.get(other)
      }
  }

  some(:bagged_for(reader)) = @places.get(letter) else return
  if reader.station != @station() { return }
  delivery = Delivery { letter, reader, leg: @leg }
  @places[letter] = if delivery.answerer() is some(person) { :house(person) } else { :slot }
  @deliveries.push(delivery)
}

// This takes only the places, since a week's claims don't hold until the new leg's mail is aboard.
fn take_on_mail(edit places: Map<Letter, Place>, leg: Leg, mail: Mail) {
  claim every letter: Letter {
    is_new = letter.leg == leg and is_written(letter, mail)
    places.get(letter)
      == if is_new and not old places.has(letter) {
        some(Place.slot)
      } else {
        old places.get(letter)
      }
  }

  for at, letter in Letter.all {
    invariant every other: Letter {
      is_new = Int(other) < at and other.leg == leg and is_written(other, mail)
      places.get(other)
        == if is_new and not old places.has(other) {
          some(Place.slot)
        } else {
          old places.get(other)
        }
    }

    if letter.leg == leg and is_written(letter, mail) and not places.has(letter) {
      places[letter] = :slot
    }
  }
}

// A story has begun when its letter is in its stranger's house.
pub spec fn Week.has_begun(self, story: Story) -> Bool {
  @places.get(story.letter) == some(Place.house(story.stranger))
}

pub fn Week.is_finch_encouraged(self) -> Bool { @deliveries.any(encourages_finch) }

// Whether it's Christmas, and the letter that October's ending left is in its owner's house.
pub fn Week.is_errand_done(self) -> Bool {
  @legacy is some(left) and @places.get(left.errand.letter) is some(:house(_))
}
