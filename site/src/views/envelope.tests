import test_tabs { BrowserTab, css }
import ../rules/clerk { christmas_moves, october_for, unsorted_christmas }
import ../rules/legacy { Errand }
import ../rules/moves { Move }
import ../words/glossary { clues_in_address }
import ./player { open_after, open_with }

with test_tabs

// Where each letter was posted, and on what day of the month. The 21st and after are in December.
table postmark_on(letter: Letter) -> (Literal, Int) {
  :room                                 => ("Bath", 12)
  :apology                              => ("York", 12)
  :bone                                 => ("Oxford", 12)
  :umbrella                             => ("Nether Sallow", 12)
  :complaint                            => ("Reading", 12)
  :socks                                => ("Portsmouth", 13)
  :gate or :runaway                     => ("Leeds", 13)
  :insomnia                             => ("Bath", 13)
  :likeness                             => ("York", 13)
  :queen or :rejection                  => ("London", 14)
  :bats                                 => ("Oxford", 14)
  :overdue                              => ("Nether Sallow", 14)
  :vacancy or :mixture                  => ("Cardiff", 15)
  :catalogue                            => ("Reading", 15)
  :regatta                              => ("Nether Sallow", 15)
  :hat                                  => ("London", 16)
  :birthday                             => ("Dublin", 16)
  :weather or :proposal or :dead_letter => ("Nether Sallow", 16)
  :licence                              => ("Oxford", 21)
  :leap_year                            => ("Wendmouth", 21)
  :soles                                => ("Hull", 21)
  :poulterer                            => ("London", 21)
  :pudding                              => ("Reading", 21)
  :pantomime                            => ("Bristol", 22)
  :oratorio                             => ("Worcester", 22)
  :angel                                => ("Bath", 23)
  :wrong_present                        => ("Bristol", 23)
  :invitation                           => ("Dublin", 23)
  :slide                                => ("Worcester", 24)
  :apparition                           => ("London", 24)
  :tides                                => ("Portsmouth", 25)
  :pheasants                            => ("York", 25)
  :homesick or :woodworm                => ("Bath", 22)
  :ladder                               => ("York", 21)
  :lecture                              => ("Oxford", 23)
  :tea_cosy                             => ("Portsmouth", 24)
  :prize                                => ("Leeds", 23)
  :reprint                              => ("London", 25)
}

// Expects all that's shown of the letter in hand, on its face and against the lamp.
fn inspect(tab: BrowserTab, letter: Letter) {
  (town, date) = postmark_on(letter)
  (month, code) = if date < 21 { ("October", "OC") } else { ("December", "DE") }
  expect tab.name_of(css(".in-hand .postage svg")) == "Postmarked {town}, {date} {month} 1908"
  expect tab.texts(css(".in-hand .cancel text:not(.town)")) == ["{code} {date}", "1908"]
  expect tab.texts(css(".in-hand .town")).join("") == town.upper_ascii().replace(" ", "")

  clues = tab.texts(css(".address p")).flat_map(line => clues_in_address(line, letter.postmark))
  described = Person.all.filter(person => clues.all(clue => clue.is_true_of(person)))
  expect described == [letter.intended]

  tab.click("Hold it to the lamp")
  expect tab.texts(css(".message > *")) == [Text(message(letter)), Text(sender(letter).name)]
}

test "every envelope keeps its own postmark, and reads as a description of its owner alone" {
  set_time_limit(120s)

  // Nothing is sorted, so by Friday night every letter but the proposal is in the rack.
  tab = open_with(List.filled(14, Move.fling))
  for slot, letter in Letter.all.filter(it => it.season == :october and it != :proposal) {
    tab.click(css(".rack li:nth-child({slot + 1}) button"))
    inspect(tab, letter)
  }
}

test "the proposal's envelope has its own postmark, and describes its owner alone" {
  inspect(open_after(14, [(:umbrella, :edith)]), :proposal)
}

test "Christmas's first letter, whichever it is, has its own postmark and describes its owner alone" {
  errand = each(Errand.all)
  inspect(open_with(christmas_moves(october_for(errand), 0)), errand.letter)
}

test "each letter of the fullest Christmas has its own postmark, and describes its owner alone" {
  set_time_limit(120s)
  tab = open_with(unsorted_christmas())
  rack = Letter.all.filter(it => it.season == :christmas and it is not :dead_letter | :leap_year)
  for slot, letter in rack {
    tab.click(css(".rack li:nth-child({slot + 1}) button"))
    inspect(tab, letter)
  }
}

test "an envelope is endorsed by everyone who has sent it back, in order" {
  flings = List.filled(3, Move.fling)
  tab = open_with([Move.bag(:room, :finch)] + flings + [Move.bag(:room, :dora)] + flings)
  tab.click("The widow near the mill, Nether Sallow")
  expect tab.texts(css(".endorsement")) == ["Not for Mr. Finch, or Miss D. Ward"]
  tab.click("Mr. Thrupp at the red door, Nether Sallow")
  expect tab.count(css(".endorsement")) == 0
}

test "an endorsement has four names at most, and counts the rest" {
  returners: List<Person> = [:finch, :gale, :fell, :mudd, :rudd, :bunce]
  four = "Not for Mr. Finch, or Rev. Gale, or Capt. Fell, or Mr. Mudd"
  expect [4, 5, 6].map(count => endorsement(returners[..count]))
    == [Text(four), "{four}, or 1 other", "{four}, or 2 others"]
}
