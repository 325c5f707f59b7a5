// Two tabs share one save, and neither may spoil what the other has done.
import test_tabs { BrowserTab, css, open_tab, wait }
import ./rules/clerk { christmas_moves, moves_for }
import ./rules/moves { Move }
import ./views/player {
  IdleScroller, bag_for, carry_to, fling_bag, open_after, open_with, save_of, saved_moves_are,
  start_again_by,
}
import ./views/rack { RackScroller }

with test_tabs

test "a letter that two tabs bag in turn is only in the second bag" {
  tab = open_after(0)
  other = open_tab("/")
  bag_for(tab, :pike)
  other.click(css(".tag"))
  bag_for(other, :mudd)
  for each_tab in [tab, other] {
    expect each_tab.texts(css(".tag")) == ["Mr. Mudd"]
    expect each_tab.texts(css(".slotted")) == ["Mr. Thrupp at the red door, Nether Sallow"]
  }
}

test "a drag ends if another tab bags the letter meanwhile" {
  tab = open_after(0)
  carry_to(tab, "#house-loam")
  tab.store(:local, "progress", `{"moves":[{"bag":["room","pike"]}]}`)
  wait(100ms)
  tab.pointer_up()
  expect tab.texts(css(".tag")) == ["Mrs. Pike"] and tab.count(css(".carried, .aimed-at")) == 0
}

test "two tabs that fling at once move the train only one station" {
  tab = open_after(1)
  bag_for(tab, :mudd)
  other = open_tab("/")
  tab.click(css("#fling"))
  other.click(css("#fling"))
  wait(2s)
  for each_tab in [tab, other] { expect each_tab.has_text(css("#fling"), "at Wendmouth") }
}

test "a tab that hasn't yet heard of another's fling doesn't carry the train past a station" {
  tab = open_after(1)
  bag_for(tab, :mudd)
  tab.click(css("#fling"))
  tab.store(:local, "progress", save_of(moves_for(2)), is_heard: false)
  wait(2s)
  expect tab.has_text(css("#fling"), "at Wendmouth")
}

test "a bag that's in the air isn't flung into a week that another tab has begun" {
  tab = open_after(1)
  bag_for(tab, :mudd)
  other = open_tab("/")
  tab.click(css("#fling"))
  start_again_by(other, "Start the week again")
  wait(2s)
  expect tab.has_text(css("#fling"), "at Nether Sallow") and tab.is_visible("To sort: 2")
}

test "a question about leaving letters behind flings nothing once another tab has moved on" {
  tab = open_after(1)
  other = open_tab("/")
  tab.click(css("#fling"))
  bag_for(other, :mudd)
  fling_bag(other)
  tab.click("Fling anyway")
  wait(2s)
  expect other.has_text(css("#fling"), "at Wendmouth")
}

test "a question that was asked in one week flings nothing in the next" {
  tab = open_after(0)
  other = open_tab("/")
  tab.click(css("#fling"))
  start_again_by(other, "Start the week again")
  bag_for(other, :finch)
  tab.click("Fling anyway")
  wait(2s)
  expect other.texts(css("#bag-sallow .tag")) == ["Mr. Finch"]
}

test "a yes to working October again keeps a Christmas that another tab has begun meanwhile" {
  tab = open_after(15)
  tab.click("Work the week again")
  other = open_tab("/")
  other.click("On to Christmas")
  tab.click("Start again")
  expect tab.is_visible("Another tab has changed the week, so it has been kept.")
  expect tab.texts(css(".date")) == ["Monday 21 December 1908"]
  other.reload()
  expect other.texts(css(".date")) == ["Monday 21 December 1908"]
}

// Each way to do something that can't be undone.
type Step =
  | fling
  | fling_anyway
  | start_again
  | work_again
  | go_on
  | christmas_again
  | back_to_october

table moves_before(step: Step) -> List<Move> {
  :fling                               => moves_for(1) + [:bag(:bone, :mudd)]
  :fling_anyway or :start_again        => moves_for(1)
  :work_again or :go_on                => moves_for(15)
  :christmas_again or :back_to_october => christmas_moves(moves_for(15), 1)
}

table moves_after(step: Step) -> List<Move> {
  :fling or :fling_anyway                         => moves_before(step) + [:fling]
  :start_again or :work_again or :back_to_october => []
  :go_on or :christmas_again                      => moves_for(15) + [:on_to_christmas]
}

// Takes the step, and runs `meanwhile` after the clerk has seen the week and before it's changed.
fn take_step(tab: BrowserTab, step: Step, meanwhile: fn()) {
  if step is :fling | :fling_anyway { tab.click(css("#fling")) }
  if step == :start_again { tab.click("Start the week again") }
  if step == :work_again { tab.click("Work the week again") }
  if step == :christmas_again { tab.click("Start Christmas again") }
  if step == :back_to_october { tab.click("Go back to a fresh October") }
  meanwhile()
  match step {
    :fling => {}
    :fling_anyway => tab.click("Fling anyway")
    :go_on => tab.click("On to Christmas")
    :start_again | :work_again | :christmas_again | :back_to_october => tab.click("Start again")
  }

  wait(2s)
}

test "nothing that can't be undone is done to a week that another tab has changed"
    with RackScroller = IdleScroller {} {
  set_time_limit(120s)
  (step, is_heard) = (each(Step.all), each(true, false))

  // A tab that hears of the change takes this button away.
  if step == :go_on and is_heard { return }

  // The other tab has begun again, reached the same station another way, or gone on.
  theirs = each(
    List<Move>(),
    [Move.fling],
    moves_for(1) + [:bag(:bone, :gale)],
    moves_for(2),
    List.filled(15, Move.fling),
    christmas_moves(moves_for(15), 2),
  )
  tab = open_with(moves_before(step))
  take_step(tab, step, () => tab.store(:local, "progress", save_of(theirs), is_heard: is_heard))
  expect saved_moves_are(tab, theirs)
  expect tab.has_text(css("[data-kind]"), "Another tab has changed the week")
}

test "what can't be undone still goes ahead if another tab has changed only a pencilled note"
    with RackScroller = IdleScroller {} {
  set_time_limit(120s)
  step = each(Step.all)
  tab = open_with(moves_before(step))
  take_step(tab, step, () => tab.store(:local, "jottings", `[["pike","Starch"]]`))
  expect saved_moves_are(tab, moves_after(step))
}
