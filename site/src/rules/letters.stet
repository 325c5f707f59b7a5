// The letters of both weeks, and the leg on which each comes aboard. The rack keeps this order.
import json { Json }
import ./affairs { Affair }
import ./people { Person }
import ./timetable { Leg, Season, leg_count, next_call, station_on }
import ./valley { Postmark }

pub table Letter | season: Season | leg: Leg | postmark: Postmark | intended: Person
    | subject: Affair {
  room          | :october   | 0  | :bath       | :pike      | :spare_room
  apology       | :october   | 0  | :york       | :josiah    | :quarrel
  bone          | :october   | 1  | :oxford     | :mudd      | :bones
  umbrella      | :october   | 2  | :sallow     | :constance | :umbrella
  complaint     | :october   | 2  | :reading    | :rudd      | :language
  socks         | :october   | 3  | :portsmouth | :pike      | :knitting
  gate          | :october   | 3  | :leeds      | :samuel    | :ironwork
  insomnia      | :october   | 4  | :bath       | :crake     | :sleep
  runaway       | :october   | 5  | :leeds      | :edith     | :going_to_sea
  likeness      | :october   | 5  | :york       | :bellini   | :lost_head
  queen         | :october   | 6  | :london     | :loam      | :queen
  rejection     | :october   | 7  | :london     | :blount    | :manuscript
  bats          | :october   | 7  | :oxford     | :gale      | :bats
  overdue       | :october   | 8  | :sallow     | :constance | :debt
  vacancy       | :october   | 9  | :cardiff    | :finch     | :promotion
  catalogue     | :october   | 9  | :reading    | :samuel    | :specimen
  mixture       | :october   | 10 | :cardiff    | :bunce     | :mixture
  regatta       | :october   | 11 | :sallow     | :constance | :photograph
  hat           | :october   | 12 | :london     | :dora      | :accident
  birthday      | :october   | 13 | :dublin     | :winnie    | :birthday
  // Mr. Finch posts only one of these two, depending on the week that he's had.
  weather       | :october   | 14 | :sallow     | :constance | :mr_finch
  proposal      | :october   | 14 | :sallow     | :constance | :mr_finch
  // Just one of these three comes at Christmas, depending on how October ended.
  licence       | :christmas | 0  | :oxford     | :finch     | :licence
  dead_letter   | :christmas | 0  | :sallow     | :constance | :mr_finch
  leap_year     | :christmas | 0  | :wendmouth  | :finch     | :leap_year
  // Twelve of these come every Christmas. The other seven are the sequels in legacy.stet.
  soles         | :christmas | 0  | :hull       | :sprat     | :souls
  poulterer     | :christmas | 1  | :london     | :loam      | :goose
  pudding       | :christmas | 2  | :reading    | :bunce     | :pudding
  ladder        | :christmas | 2  | :york       | :samuel    | :ladder
  pantomime     | :christmas | 3  | :bristol    | :bellini   | :hind_legs
  oratorio      | :christmas | 4  | :worcester  | :edith     | :low_note
  woodworm      | :christmas | 4  | :bath       | :gale      | :woodpeckers
  homesick      | :christmas | 5  | :bath       | :loam      | :lodger
  angel         | :christmas | 6  | :bath       | :mudd      | :angel
  wrong_present | :christmas | 7  | :bristol    | :rudd      | :squeak
  lecture       | :christmas | 7  | :oxford     | :winnie    | :plesiosaur
  invitation    | :christmas | 8  | :dublin     | :blount    | :dinner
  prize         | :christmas | 8  | :leeds      | :rudd      | :navigation
  slide         | :christmas | 9  | :worcester  | :dora      | :slide
  tea_cosy      | :christmas | 10 | :portsmouth | :blount    | :stokehold
  apparition    | :christmas | 11 | :london     | :josiah    | :ghost
  tides         | :christmas | 12 | :portsmouth | :fell      | :tides
  pheasants     | :christmas | 13 | :york       | :crake     | :pheasants
  reprint       | :christmas | 14 | :london     | :sprat     | :eel
}

pub Letter is Json

// No letter comes aboard too late to deliver. In October, each comes on a run to its owner's
// station.
claim every letter: Letter {
  letter.leg < leg_count
    and next_call(letter.leg, letter.intended.station) != :no_more
    and (letter.season == :christmas or station_on(letter.leg) == letter.intended.station)
}

// When a letter was postmarked. The dead letter is October's proposal, come back.
pub fn Letter.posted(self) -> (Season, Leg) {
  original = if self == :dead_letter { Letter.proposal } else { self }
  (original.season, original.leg)
}

pub fn Letter.is_from_finch(self) -> Bool {
  self is :umbrella | :overdue | :regatta | :weather | :proposal | :dead_letter
}
