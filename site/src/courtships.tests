// What the pouch, the album and the ending make of a courtship that begins late in the week.
import test_tabs { css }
import ./rules/clerk { keeping, moves_for }
import ./rules/moves { Move }
import ./rules/people { Person }
import ./rules/report { Ending }
import ./rules/stories { Story }
import ./views/player { fling_bag, go_on, in_open_entry, open_entry, open_with, tally }
import ./words/endings { headline }
import ./words/glossary { foretells_ending, urges_writing }

with test_tabs

test "a courtship that begins on Thursday night is in time for Friday's post" {
  kept = keeping([:overdue], moves_for(11))
  tab = open_with(kept + [:bag(:overdue, :rudd), :fling, :fling, :fling])
  open_entry(tab, "Fourpence Owing")
  cards = in_open_entry(tab, ".words")
  expect cards.size == 3 and cards[2].contains("Write on Friday, man")
  expect in_open_entry(tab, ".sequel") == ["A courtship, and all your fault."]
  tab.click("Hold it to the lamp")
  expect tab.has_text(css(".message"), "Will you marry me?")
}

test "a courtship that begins after the letter about the weather comes too late" {
  reader = each(Person.edith, Person.rudd)
  kept = keeping([:umbrella], moves_for(14))
  tab = open_with(kept + [:bag(:umbrella, reader), :bag(:weather, :constance)])
  fling_bag(tab)
  expect tab.texts(css("dialog .thread-title"))[0] == "The Short Miss Ward"
  passer: List<Text> = if reader == :rudd { ["Capt. Elias Rudd"] } else { [] }
  expect tab.texts(css("dialog cite"))
    == passer + ["Miss Edith Ward", "Mr. Albert Finch", "Miss Edith Ward", "Miss Constance Ward"]
  expect tab.texts(css("dialog .words")).filter(words => urges_writing(words)) == []
  expect tab.texts(css("dialog .sequel")) == ["A courtship, but it came too late."]

  go_on(tab)
  expect tab.is_visible("Mr. Finch is still meaning to")
  expect tally(tab) == "20, 0, 1, 0"
  expect tab.texts(css(".found")) == ["The Short Miss Ward"]
}

test "a courtship that begins in the same bag as the proposal isn't too late" {
  kept = keeping([:regatta], moves_for(14, [(:umbrella, :edith)]))
  tab = open_with(kept + [:bag(:regatta, :bellini), :bag(:proposal, :constance), :fling])
  expect tab.is_visible("She said yes") and tally(tab) == "19, 0, 2, 0"

  open_entry(tab, "The Short Miss Ward")
  early = in_open_entry(tab, ".words")
  expect early.size == 3 and early[2].ends_with("Post it on Friday, or I shall ask her myself.")
  open_entry(tab, "The Gentleman Moved")
  late = in_open_entry(tab, ".words")
  expect late.size == 3 and late.filter(words => urges_writing(words)) == []
  expect in_open_entry(tab, ".sequel") == ["A courtship, and all your fault."]
}

test "if the proposal is left in the van, no card says that she has had it" {
  kept = keeping([:regatta], moves_for(14, [(:umbrella, :edith)]))
  tab = open_with(kept + [:bag(:regatta, :bellini), :fling])
  expect tab.is_visible("He asked, and she never heard")
  open_entry(tab, "The Gentleman Moved")
  cards = in_open_entry(tab, ".words")
  expect cards.size == 3 and cards.filter(words => foretells_ending(words)) == []
}

test "a story that the last bag begins is too late just if it's a courtship, and he didn't propose" {
  set_time_limit(120s)
  story = each(Story.wrong_umbrella, Story.fourpence, Story.gentleman_moved, Story.navigation)
  ending = each(Ending.engaged, Ending.proposal_astray, Ending.still_meaning_to)
  earlier: Story = if story == :fourpence { :wrong_umbrella } else { :fourpence }
  reader = if ending == :still_meaning_to { earlier.letter.intended } else { earlier.stranger }
  var moves = keeping([story.letter], moves_for(14, [(earlier.letter, reader)]))
  moves.push(:bag(story.letter, story.stranger))
  if ending == :engaged { moves.push(:bag(:proposal, :constance)) }

  tab = open_with(moves + [Move.fling])
  expect tab.is_visible(headline(ending))
  open_entry(tab, story.title)
  expect in_open_entry(tab, ".sequel").join(" ") == match (story, ending) {
    (:navigation, _) => "A friendship, and all your fault."
    (_, :still_meaning_to) => "A courtship, but it came too late."
    else => "A courtship, and all your fault."
  }
}
