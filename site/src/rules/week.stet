// A week's work in the van: where every letter is, and the moves that the clerk can make.
import ./deliveries { Delivery }
import ./letters { Letter }
import ./people { Person }
import ./reactions { reaction }
import ./timetable { Leg, leg_count, next_call, station_on }
import ./valley { Station }

// A letter in a bag is labelled with a name, which also says whose station's bag that is.
pub type Place = slot | bagged_for(Person) | house(Person)

// Somewhere to look for letters. The rack has a sorting slot for each letter that's in it.
pub type Holder = rack | bag(Station) | house(Person)

fn Place.holder(self) -> Holder {
  match self {
    :slot => :rack
    :bagged_for(person) => :bag(person.station)
    :house(person) => :house(person)
  }
}

pub type Week {
  pub readonly leg: Leg,
  // A letter has no place until it has been posted.
  pub readonly places: Map<Letter, Place>,
  pub readonly deliveries: List<Delivery>,
}
  // Nobody keeps a letter that couldn't concern them.
  claim every letter, place in @places {
    if place is :house(person) { letter.subject.concerns(person) }
  }

pub fn Week.new() -> Week {
  var week = Week { leg: 0, places: Map(), deliveries: [] }
  week.take_on_mail()
  week
}

pub fn Week.is_over(self) -> Bool { @leg == leg_count }

pub fn Week.station(self) -> Station { station_on(@leg) }

pub fn Week.letters_in(self, holder: Holder) -> List<Letter> {
  Letter.all.filter(letter => @places.get(letter)?.holder() == holder)
}

// A letter that has been posted is listed once by one bag, house or rack, and by no other.
pub proof fn is_in_exactly_one_place(week: Week, letter: Letter, place: Place, holder: Holder) {
  require week.places.get(letter) == place

  spec copies = week.letters_in(holder).count(other => other == letter)
  claim copies == (if holder == place.holder() { 1 } else { 0 })
}

// Everyone who has sent this letter back, in the order that they did.
pub fn Week.returners(self, letter: Letter) -> List<Person> {
  @deliveries
    .filter(delivery => delivery.letter == letter and delivery.outcome() == :returned)
    .map(delivery => delivery.reader)
}

pub fn Week.is_in_van(self, letter: Letter) -> Bool {
  @places.get(letter) is some(:slot | :bagged_for(_))
}

pub fn Week.can_bag(self, letter: Letter, person: Person) -> Bool {
  @is_in_van(letter)
    and next_call(@leg, person.station) != :no_more
    and not @returners(letter).has(person)
}

// Labels a letter for someone and puts it in their station's bag, if it can be.
pub fn Week.bag(edit self, letter: Letter, person: Person) {
  claim every other: Letter {
    @places.get(other)
      == if other == letter and old @can_bag(letter, person) {
        some(Place.bagged_for(person))
      } else {
        old @places.get(other)
      }
  }

  claim if old @places.get(letter) is none | some(:house(_)) { identical(self, old self) }

  if @can_bag(letter, person) { @places[letter] = :bagged_for(person) }
}

// Takes a letter out of a bag that hasn't been flung, and puts it back in the rack.
pub fn Week.take_back(edit self, letter: Letter) {
  claim every other: Letter {
    @places.get(other)
      == if other == letter and old @places.get(letter) is some(:bagged_for(_)) {
        some(Place.slot)
      } else {
        old @places.get(other)
      }
  }

  if @places.get(letter) is some(:bagged_for(_)) { @places[letter] = :slot }
}

// Flings out this station's bag, and runs on to the next.
pub fn Week.fling(edit self) {
  // No letter is lost, and only those in this station's bag move.
  claim if old @is_over() {
    identical(self, old self)
  } else {
    every letter, place in old @places {
      @places.get(letter) == after_fling(letter, place, old @leg)
    }
  }

  if @is_over() { return }
  for at, letter in Letter.all {
    invariant @leg == old @leg
    invariant every other, place in old @places {
      @places.get(other) == (if Int(other) < at { after_fling(other, place, @leg) } else { place })
    }

    @deliver_if_due(letter)
  }

  @leg += 1
  @take_on_mail()
}

spec fn after_fling(letter: Letter, place: Place, leg: Leg) -> Place {
  :bagged_for(reader) = place else return place
  if reader.station != station_on(leg) { return place }
  match reaction(letter, reader) {
    :answers => :house(reader)
    :passes_to(other) => :house(other)
    :returns => :slot
  }
}

fn Week.deliver_if_due(edit self, letter: Letter) {
  some(:bagged_for(reader)) = @places.get(letter) else return
  if reader.station != @station() { return }
  delivery = Delivery { letter, reader, leg: @leg }
  @places[letter] = if delivery.answerer() is some(person) { :house(person) } else { :slot }
  @deliveries.push(delivery)
}

fn Week.take_on_mail(edit self) {
  claim every letter, place in old @places { @places.get(letter) == place }

  for letter in Letter.all {
    if letter.leg == @leg and @is_written(letter) and not @places.has(letter) {
      @places[letter] = :slot
    }
  }
}

fn Week.is_written(self, letter: Letter) -> Bool {
  match letter {
    :proposal => @is_finch_encouraged()
    :weather => not @is_finch_encouraged()
    else => true
  }
}

// Left to himself, Mr. Finch will never propose. It takes an answer from the wrong person.
pub fn Week.is_finch_encouraged(self) -> Bool {
  @deliveries.any(delivery => {
    delivery.letter.is_from_finch() and delivery.outcome() == :stranger_answered
  })
}
