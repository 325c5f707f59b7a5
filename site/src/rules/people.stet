// Everyone who lives along the line, and all that an address might say of them.
import json { Json }
import ./valley { Landmark, Plot, Postmark, Station }

// `in_full` is how an envelope might spell a title out.
pub table Title | label: Str | in_full: Str {
  mr            | "Mr."      | "Mr."
  mrs           | "Mrs."     | "Mrs."
  miss          | "Miss"     | "Miss"
  reverend      | "Rev."     | "Reverend"
  doctor        | "Dr."      | "Doctor"
  colonel       | "Col."     | "Colonel"
  captain       | "Capt."    | "Captain"
}

pub table Trade | label: Str {
  laundress     | "laundress"
  miller        | "miller"
  teacher       | "schoolmistress"
  smith         | "blacksmith"
  beekeeper     | "beekeeper"
  signalman     | "signalman"
  vicar         | "vicar"
  sexton        | "gravedigger"
  baker         | "baker"
  physician     | "physician"
  soldier       | "Army, retired"
  pupil         | "scholar, aged 9"
  pianist       | "piano teacher"
  ferryman      | "ferryman"
  fishmonger    | "fishmonger"
  photographer  | "photographer"
  librarian     | "librarian"
  pilot         | "harbour pilot"
}

pub type Door = red | green | blue | yellow | black

pub table Person | title: Title | forename: Str | surname: Str | trade: Trade | station: Station
    | plot: Plot | door: Door {
  pike      | :mrs      | "Hannah"    | "Pike"    | :laundress    | :sallow    | 0 | :blue
  josiah    | :mr       | "Josiah"    | "Thrupp"  | :miller       | :sallow    | 1 | :red
  dora      | :miss     | "Dora"      | "Ward"    | :teacher      | :sallow    | 2 | :green
  samuel    | :mr       | "Samuel"    | "Thrupp"  | :smith        | :sallow    | 3 | :black
  loam      | :mrs      | "Ada"       | "Loam"    | :beekeeper    | :sallow    | 4 | :green
  finch     | :mr       | "Albert"    | "Finch"   | :signalman    | :sallow    | 5 | :yellow
  gale      | :reverend | "Septimus"  | "Gale"    | :vicar        | :ambry     | 0 | :black
  mudd      | :mr       | "Obadiah"   | "Mudd"    | :sexton       | :ambry     | 1 | :green
  bunce     | :mrs      | "Gwen"      | "Bunce"   | :baker        | :ambry     | 2 | :yellow
  crake     | :doctor   | "Marian"    | "Crake"   | :physician    | :ambry     | 3 | :blue
  blount    | :colonel  | "Hector"    | "Blount"  | :soldier      | :ambry     | 4 | :red
  winnie    | :miss     | "Winnie"    | "Tapp"    | :pupil        | :ambry     | 5 | :blue
  edith     | :miss     | "Edith"     | "Ward"    | :pianist      | :wendmouth | 0 | :yellow
  rudd      | :captain  | "Elias"     | "Rudd"    | :ferryman     | :wendmouth | 1 | :green
  sprat     | :mrs      | "Olive"     | "Sprat"   | :fishmonger   | :wendmouth | 2 | :red
  bellini   | :mr       | "Luca"      | "Bellini" | :photographer | :wendmouth | 3 | :black
  constance | :miss     | "Constance" | "Ward"    | :librarian    | :wendmouth | 4 | :blue
  fell      | :captain  | "Noah"      | "Fell"    | :pilot        | :wendmouth | 5 | :red
}

pub Person is Json

// Nobody shares a house, so a letter's house can be named by who lives there.
claim every a: Person {
  every b: Person { a == b or a.station != b.station or a.plot != b.plot }
}

// Something that a stranger would remember, and that no directory prints.
pub type Mark =
  | tall
  | whistles
  | bicycle
  | motor_car
  | parrot
  | marrow
  | skates
  | cornet
  | father_christmas

pub table has_mark(person: Person, mark: Mark) -> Bool {
  :constance or :fell       | :tall             => true
  :josiah or :finch         | :whistles         => true
  :dora or :gale            | :bicycle          => true
  :crake                    | :motor_car        => true
  :rudd                     | :parrot           => true
  :samuel                   | :marrow           => true
  :dora or :crake or :edith | :skates           => true
  :mudd or :bellini         | :cornet           => true
  :blount or :rudd          | :father_christmas => true
  _                         | _                 => false
}

pub table has_family_in(person: Person, town: Postmark) -> Bool {
  :pike              | :portsmouth => true
  :dora              | :bath       => true
  :josiah or :samuel | :york       => true
  :bunce or :loam    | :cardiff    => true
  :winnie or :blount | :dublin     => true
  _                  | _           => false
}

// Those in the valley who are of one family. Miss Dora is no relation of the other Miss Wards.
spec fn are_related(a: Person, b: Person) -> Bool {
  a.surname == b.surname and (a == :dora) == (b == :dora)
}

// A player may reason that one sister's nephew is the other's too, so relations share their family.
claim every a: Person {
  every b: Person {
    every town: Postmark {
      if are_related(a, b) and has_family_in(a, town) { has_family_in(b, town) }
    }
  }
}

// A godchild is no relation, so a brother or sister doesn't share one.
pub table has_godchild_in(person: Person, town: Postmark) -> Bool {
  :edith | :leeds => true
  _      | _      => false
}

pub fn Person.is_woman(self) -> Bool { @title is :mrs | :miss or self == :crake }

pub fn Person.is_widow(self) -> Bool { self is :pike | :loam | :sprat }

pub fn Person.landmark(self) -> Landmark? { @station.landmark_by(@plot) }

pub fn Person.full_name(self) -> Text { "{@title.label} {@forename} {@surname}" }

// A name that's shared needs an initial.
pub fn Person.short_name(self) -> Text {
  is_shared = Person.all.any(other => other != self and other.surname == @surname)
  initial = if is_shared { "{@forename.first_bytes(1)}. " } else { "" }
  "{@title.label} {initial}{@surname}"
}

// What can be seen of a house from the train.
pub fn Person.whereabouts(self) -> Text {
  place = if @landmark() is some(landmark) {
    "near the {landmark.name}"
  } else {
    "in the High Street"
  }

  "{@door.name} door, {place}"
}

// What the directory prints after a name.
pub fn Person.occupation(self) -> Text {
  if @is_widow() { "widow, {@trade.label}" } else { @trade.label }
}

pub fn residents(station: Station) -> List<Person> {
  Person.all.filter(person => person.station == station)
}
