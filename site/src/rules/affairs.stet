// What letters are about, and what each person has on their mind.
import ./people { Person }

// A broad kind of affair. Someone with one affair of a kind knows who has the others.
// Christmas gives nobody one of October's kinds that they lacked, since that would change what
// they did with October's letters.
pub type Topic =
  | home
  | family
  | nature
  | trouble
  | remedies
  | work
  | old_times
  | weddings
  | feasting
  | entertainments
  | presents
  | dark_nights

pub table Affair | topic: Topic    | label: Str {
  spare_room     | :home           | "a spare room"
  knitting       | :home           | "knitting"
  quarrel        | :family         | "a quarrel with a brother"
  going_to_sea   | :family         | "a boy who wants to go to sea"
  birthday       | :family         | "a birthday"
  bones          | :nature         | "an old bone"
  specimen       | :nature         | "a prize specimen"
  queen          | :nature         | "a queen who is expected"
  bats           | :nature         | "bats"
  language       | :trouble        | "bad language in the house"
  lost_head      | :trouble        | "a missing head"
  accident       | :trouble        | "an accident in the lane"
  sleep          | :remedies       | "sending people to sleep"
  mixture        | :remedies       | "a doubtful mixture"
  ironwork       | :work           | "a gate"
  promotion      | :work           | "a vacant signal box"
  manuscript     | :work           | "a manuscript"
  umbrella       | :old_times      | "a missing umbrella"
  debt           | :old_times      | "a debt from 1889"
  photograph     | :old_times      | "an old photograph"
  mr_finch       | :old_times      | "Mr. Finch's intentions"
  licence        | :weddings       | "a marriage licence"
  leap_year      | :weddings       | "Miss Ward's intentions"
  souls          | :feasting       | "forty souls"
  goose          | :feasting       | "a goose"
  pudding        | :feasting       | "a hard pudding"
  dinner         | :feasting       | "thirteen at table"
  hind_legs      | :entertainments | "the back of a horse"
  low_note       | :entertainments | "a very low note"
  angel          | :entertainments | "an angel"
  squeak         | :presents       | "a squeak"
  pheasants      | :presents       | "a brace of pheasants"
  slide          | :dark_nights    | "a slide in the playground"
  ghost          | :dark_nights    | "a figure in white"
  tides          | :dark_nights    | "the tide tables"
  lodger         | :home           | "a lodger"
  ladder         | :family         | "a ladder"
  plesiosaur     | :nature         | "a plesiosaur"
  stokehold      | :home           | "sixty stokers"
  woodpeckers    | :remedies       | "the woodpeckers in the Ark"
  navigation     | :family         | "navigation"
  eel            | :work           | "a conger eel"
}

pub table affairs_of(person: Person) -> List<Affair> {
  :pike      => [:spare_room, :knitting, :ghost]
  :josiah    => [:quarrel, :accident, :ghost]
  :dora      => [:queen, :accident, :slide, :angel]
  :samuel    => [:quarrel, :ironwork, :specimen, :hind_legs, :ladder]
  :loam      => [:spare_room, :queen, :goose, :lodger]
  :finch     => [:promotion, :licence, :leap_year]
  :gale      => [:sleep, :bats, :souls, :woodpeckers]
  :mudd      => [:bones, :lost_head, :angel, :dinner]
  :bunce     => [:specimen, :mixture, :pudding]
  :crake     => [:sleep, :mixture, :pheasants, :squeak]
  :blount    => [:knitting, :manuscript, :dinner, :stokehold]
  :winnie    => [:bones, :birthday, :goose, :plesiosaur]
  :edith     => [:umbrella, :going_to_sea, :low_note]
  :rudd      => [:language, :going_to_sea, :debt, :squeak, :navigation]
  :sprat     => [:manuscript, :souls, :eel]
  :bellini   => [:lost_head, :photograph, :hind_legs]
  :constance => [:umbrella, :debt, :photograph, :mr_finch]
  :fell      => [:language, :tides, :low_note]
}

pub fn Affair.concerns(self, person: Person) -> Bool { affairs_of(person).has(self) }

pub fn Affair.is_familiar_to(self, person: Person) -> Bool {
  affairs_of(person).any(own => own.topic == @topic)
}
