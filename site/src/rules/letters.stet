// The letters of the week, and the leg on which each comes aboard.
import ./people { Person }
import ./timetable { Leg }
import ./valley { Postmark }

pub table Letter | leg: Leg | postmark: Postmark | intended: Person {
  room           | 0        | :bath              | :pike
  apology        | 0        | :york              | :josiah
  bone           | 1        | :oxford            | :mudd
  umbrella       | 2        | :sallow            | :constance
  complaint      | 2        | :reading           | :rudd
  socks          | 3        | :portsmouth        | :pike
  gate           | 3        | :leeds             | :samuel
  insomnia       | 4        | :bath              | :crake
  runaway        | 5        | :leeds             | :edith
  likeness       | 5        | :york              | :bellini
  queen          | 6        | :london            | :loam
  rejection      | 7        | :london            | :blount
  bats           | 7        | :oxford            | :gale
  overdue        | 8        | :sallow            | :constance
  vacancy        | 9        | :cardiff           | :finch
  catalogue      | 9        | :reading           | :samuel
  mixture        | 10       | :cardiff           | :bunce
  regatta        | 11       | :sallow            | :constance
  hat            | 12       | :london            | :dora
  birthday       | 13       | :dublin            | :winnie
  // Mr. Finch posts only one of these two, depending on the week that he's had.
  weather        | 14       | :sallow            | :constance
  proposal       | 14       | :sallow            | :constance
}
