// What letters are about, and what each person has on their mind.
import ./people { Person }

// A broad kind of affair. Someone with one affair of a kind knows who has the others.
// Christmas gives nobody one of October's kinds that they lacked, since that would change what
// they did with October's letters.
pub type Topic = home | family | nature | trouble | remedies | work | old_times | weddings

pub table Affair | topic: Topic | label: Str {
  spare_room     | :home        | "a spare room"
  knitting       | :home        | "knitting"
  quarrel        | :family      | "a quarrel with a brother"
  going_to_sea   | :family      | "a boy who wants to go to sea"
  birthday       | :family      | "a birthday"
  bones          | :nature      | "an old bone"
  specimen       | :nature      | "a prize specimen"
  queen          | :nature      | "a queen who is expected"
  bats           | :nature      | "bats"
  language       | :trouble     | "bad language in the house"
  lost_head      | :trouble     | "a missing head"
  accident       | :trouble     | "an accident in the lane"
  sleep          | :remedies    | "sending people to sleep"
  mixture        | :remedies    | "a doubtful mixture"
  ironwork       | :work        | "a gate"
  promotion      | :work        | "a vacant signal box"
  manuscript     | :work        | "a manuscript"
  umbrella       | :old_times   | "a missing umbrella"
  debt           | :old_times   | "a debt from 1889"
  photograph     | :old_times   | "an old photograph"
  mr_finch       | :old_times   | "Mr. Finch's intentions"
  licence        | :weddings    | "a marriage licence"
  leap_year      | :weddings    | "Miss Ward's intentions"
}

pub table affairs_of(person: Person) -> List<Affair> {
  :pike      => [:spare_room, :knitting]
  :josiah    => [:quarrel, :accident]
  :dora      => [:queen, :accident]
  :samuel    => [:quarrel, :ironwork, :specimen]
  :loam      => [:spare_room, :queen]
  :finch     => [:promotion, :licence, :leap_year]
  :gale      => [:sleep, :bats]
  :mudd      => [:bones, :lost_head]
  :bunce     => [:specimen, :mixture]
  :crake     => [:sleep, :mixture]
  :blount    => [:knitting, :manuscript]
  :winnie    => [:bones, :birthday]
  :edith     => [:umbrella, :going_to_sea]
  :rudd      => [:language, :going_to_sea, :debt]
  :sprat     => [:manuscript]
  :bellini   => [:lost_head, :photograph]
  :constance => [:umbrella, :debt, :photograph, :mr_finch]
  :fell      => [:language]
}

pub fn Affair.concerns(self, person: Person) -> Bool { affairs_of(person).has(self) }

pub fn Affair.is_familiar_to(self, person: Person) -> Bool {
  affairs_of(person).any(own => own.topic == @topic)
}
