import test_tabs { css }
import ../rules/clerk { keeping, moves_for }
import ../rules/moves { Move }
import ../rules/people { Person }
import ../rules/report { Ending }
import ../rules/stories { Story }
import ../words/endings { headline }
import ../words/glossary { foretells_ending, urges_writing }
import ./player {
  bag_for, fling_bag, go_on, in_open_entry, open_after, open_entry, open_with,
  postmarks_in_open_entry, tally,
}

with test_tabs

test "a wrong delivery begins a story, which goes on in the next pouch" {
  tab = open_after(0)
  bag_for(tab, :loam)
  bag_for(tab, :josiah)
  fling_bag(tab)
  expect tab.texts(css(".thread-title"))
    == ["A Room That Does Not Tick", "“Mr. Thrupp at the red door, Nether Sallow”"]
  expect tab.texts(css(".outcome")) == ["Happy mistake", "As addressed"]
  expect tab.texts(css("cite")) == ["Mrs. Ada Loam", "Mr. Josiah Thrupp"]
  expect tab.texts(css(".sequel")) == ["To be continued in the next pouch…"]
  expect tab.texts(css(".sighting b"))
    == ["Mrs. Hannah Pike.", "Mr. Josiah Thrupp.", "Miss Dora Ward."]

  go_on(tab)
  bag_for(tab, :mudd)
  fling_bag(tab)
  expect tab.texts(css("cite")) == ["Mr. Obadiah Mudd", "Mr. Edwin Moss"]
  expect tab.texts(css(".letter b")) == ["Prof. Ingleby wrote:"]
  expect tab.texts(css(".words"))[0] == "It was a cow."
}

test "the pouch says when a letter was passed on or returned" {
  tab = open_after(2)
  bag_for(tab, :bellini)
  bag_for(tab, :sprat)
  fling_bag(tab)
  expect tab.is_visible("Monday, past Wendmouth")
  expect tab.texts(css(".outcome")) == ["Passed on", "Returned"]
  expect tab.texts(css("cite")) == ["Mr. Luca Bellini", "Miss Constance Ward", "Mrs. Olive Sprat"]
  expect tab.count(css("dialog [aria-label='Postmarked Wendmouth, 12 October 1908']")) == 3
  tab.press("escape")
  expect tab.texts(css(".slotted")) == [
    "The Captain with the parrot, Wendmouth",
    "Mother, Nether Sallow",
    "Mr. Thrupp who does NOT whistle",
  ]
}

test "the album has every card so far, and none that's still to come" {
  tab = open_after(4, [(:umbrella, :edith)])
  open_entry(tab, "The Short Miss Ward")
  expect tab.count(css(".books details")) == 7
  expect in_open_entry(tab, "cite") == ["Miss Edith Ward", "Mr. Albert Finch"]
}

test "an empty album says what it's for" {
  tab = open_after(0)
  tab.click("Postcards")
  expect tab.has_text(css(".books"), "None yet.")
}

test "a sender's postcard is postmarked in their own town, on the day that it was posted" {
  tab = open_after(4, [(:bone, :winnie)])
  open_entry(tab, "My Learned Colleague")
  expect postmarks_in_open_entry(tab) == [
    "Postmarked Cold Ambry, 12 October 1908",
    "Postmarked Oxford, 12 October 1908",
    "Postmarked Cold Ambry, 13 October 1908",
  ]
}

test "a finished story shows its own letter, Mr. Finch's portrait and its last word" {
  tab = open_after(5, [(:umbrella, :edith)])
  open_entry(tab, "The Short Miss Ward")
  expect tab.has_text(css("details[open] .letter"), "I believe I have your umbrella.")
  expect tab.count(css("details[open] .from-sender .skin")) == 1
  expect in_open_entry(tab, ".sequel") == ["A courtship, and all your fault."]
}

test "the pouch puts each new sighting under the right name" {
  tab = open_after(0)
  bag_for(tab, :pike)
  bag_for(tab, :josiah)
  fling_bag(tab)
  expect tab.texts(css(".sighting")) == [
    "Mrs. Hannah Pike. Asks every train for news of her boy at Portsmouth.",
    "Mr. Josiah Thrupp. Whistles so loudly that our driver answered.",
    "Miss Dora Ward. Raced us to the crossing on her bicycle, and won.",
  ]
}

test "a courtship that begins after the letter about the weather comes too late" {
  reader = each(Person.edith, Person.rudd)
  kept = keeping([:umbrella], moves_for(14))
  tab = open_with(kept + [:bag(:umbrella, reader), :bag(:weather, :constance)])
  fling_bag(tab)
  expect tab.texts(css("dialog .thread-title"))[0] == "The Short Miss Ward"
  passer: List<Text> = if reader == :rudd { ["Capt. Elias Rudd"] } else { [] }
  expect tab.texts(css("dialog cite"))
    == passer + ["Miss Edith Ward", "Mr. Albert Finch", "Miss Edith Ward", "Miss Constance Ward"]
  expect tab.texts(css("dialog .words")).filter(words => urges_writing(words)) == []
  expect tab.texts(css("dialog .sequel")) == ["A courtship, but it came too late."]

  go_on(tab)
  expect tab.is_visible("Mr. Finch is still meaning to")
  expect tally(tab) == "20, 0, 1, 0"
  expect tab.texts(css(".found")) == ["The Short Miss Ward"]
}

test "a courtship that begins in the same bag as the proposal isn't too late" {
  kept = keeping([:regatta], moves_for(14, [(:umbrella, :edith)]))
  tab = open_with(kept + [:bag(:regatta, :bellini), :bag(:proposal, :constance), :fling])
  expect tab.is_visible("She said yes") and tally(tab) == "19, 0, 2, 0"

  open_entry(tab, "The Short Miss Ward")
  early = in_open_entry(tab, ".words")
  expect early.size == 3 and early[2].ends_with("Post it on Friday, or I shall ask her myself.")
  open_entry(tab, "The Gentleman Moved")
  late = in_open_entry(tab, ".words")
  expect late.size == 3 and late.filter(words => urges_writing(words)) == []
  expect in_open_entry(tab, ".sequel") == ["A courtship, and all your fault."]
}

test "if the proposal is left in the van, no card says that she has had it" {
  kept = keeping([:regatta], moves_for(14, [(:umbrella, :edith)]))
  tab = open_with(kept + [:bag(:regatta, :bellini), :fling])
  expect tab.is_visible("He asked, and she never heard")
  open_entry(tab, "The Gentleman Moved")
  cards = in_open_entry(tab, ".words")
  expect cards.size == 3 and cards.filter(words => foretells_ending(words)) == []
}

test "a courtship that begins on Thursday night is in time for Friday's post" {
  kept = keeping([:overdue], moves_for(11))
  tab = open_with(kept + [:bag(:overdue, :rudd), :fling, :fling, :fling])
  open_entry(tab, "Fourpence Owing")
  cards = in_open_entry(tab, ".words")
  expect cards.size == 3 and cards[2].contains("Write on Friday, man")
  expect in_open_entry(tab, ".sequel") == ["A courtship, and all your fault."]
  tab.click("Hold it to the lamp")
  expect tab.has_text(css(".message"), "Will you marry me?")
}

test "a story that the last bag begins is too late just if it's a courtship, and he didn't propose" {
  set_time_limit(120s)
  story = each(Story.wrong_umbrella, Story.fourpence, Story.gentleman_moved, Story.navigation)
  ending = each(Ending.engaged, Ending.proposal_astray, Ending.still_meaning_to)
  earlier: Story = if story == :fourpence { :wrong_umbrella } else { :fourpence }
  reader = if ending == :still_meaning_to { earlier.letter.intended } else { earlier.stranger }
  var moves = keeping([story.letter], moves_for(14, [(earlier.letter, reader)]))
  moves.push(:bag(story.letter, story.stranger))
  if ending == :engaged { moves.push(:bag(:proposal, :constance)) }

  tab = open_with(moves + [Move.fling])
  expect tab.is_visible(headline(ending))
  open_entry(tab, story.title)
  expect in_open_entry(tab, ".sequel").join(" ") == match (story, ending) {
    (:navigation, _) => "A friendship, and all your fault."
    (_, :still_meaning_to) => "A courtship, but it came too late."
    else => "A courtship, and all your fault."
  }
}
