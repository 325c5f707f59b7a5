// The letters of the week, and the leg on which each comes aboard.
import json { Json }
import ./affairs { Affair }
import ./people { Person }
import ./timetable { Leg, leg_count, station_on }
import ./valley { Postmark }

pub table Letter | leg: Leg | postmark: Postmark | intended: Person | subject: Affair {
  room           | 0        | :bath              | :pike            | :spare_room
  apology        | 0        | :york              | :josiah          | :quarrel
  bone           | 1        | :oxford            | :mudd            | :bones
  umbrella       | 2        | :sallow            | :constance       | :umbrella
  complaint      | 2        | :reading           | :rudd            | :language
  socks          | 3        | :portsmouth        | :pike            | :knitting
  gate           | 3        | :leeds             | :samuel          | :ironwork
  insomnia       | 4        | :bath              | :crake           | :sleep
  runaway        | 5        | :leeds             | :edith           | :going_to_sea
  likeness       | 5        | :york              | :bellini         | :lost_head
  queen          | 6        | :london            | :loam            | :queen
  rejection      | 7        | :london            | :blount          | :manuscript
  bats           | 7        | :oxford            | :gale            | :bats
  overdue        | 8        | :sallow            | :constance       | :debt
  vacancy        | 9        | :cardiff           | :finch           | :promotion
  catalogue      | 9        | :reading           | :samuel          | :specimen
  mixture        | 10       | :cardiff           | :bunce           | :mixture
  regatta        | 11       | :sallow            | :constance       | :photograph
  hat            | 12       | :london            | :dora            | :accident
  birthday       | 13       | :dublin            | :winnie          | :birthday
  // Mr. Finch posts only one of these two, depending on the week that he's had.
  weather        | 14       | :sallow            | :constance       | :mr_finch
  proposal       | 14       | :sallow            | :constance       | :mr_finch
}

pub Letter is Json

// Every letter comes aboard on a run to its owner's station, so none is too late to deliver.
claim every letter: Letter {
  letter.leg < leg_count and station_on(letter.leg) == letter.intended.station
}

pub fn Letter.is_from_finch(self) -> Bool {
  self is :umbrella | :overdue | :regatta | :weather | :proposal
}
