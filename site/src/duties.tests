import test_tabs { BrowserTab, css, wait }
import ./rules/clerk { Whim, before_last_fling, careless_moves, christmas_moves, moves_for }
import ./rules/moves { Move, replay }
import ./views/player { IdleScroller, open_with, save_of }
import ./views/rack { RackScroller }

with test_tabs
with RackScroller = IdleScroller {}

// Each way to do something that can't be undone.
type Step =
  | fling
  | fling_anyway
  | start_again
  | work_again
  | go_on
  | christmas_again
  | back_to_october

table moves_before(step: Step) -> List<Move> {
  :fling                               => moves_for(1) + [:bag(:bone, :mudd)]
  :fling_anyway or :start_again        => moves_for(1)
  :work_again or :go_on                => moves_for(15)
  :christmas_again or :back_to_october => christmas_moves(moves_for(15), 1)
}

table moves_after(step: Step) -> List<Move> {
  :fling or :fling_anyway                         => moves_before(step) + [:fling]
  :start_again or :work_again or :back_to_october => []
  :go_on or :christmas_again                      => moves_for(15) + [:on_to_christmas]
}

// Takes the step, and runs `meanwhile` after the clerk has seen the week and before it's changed.
fn take_step(tab: BrowserTab, step: Step, meanwhile: fn()) {
  if step is :fling | :fling_anyway { tab.click(css("#fling")) }
  if step == :start_again { tab.click("Start the week again") }
  if step == :work_again { tab.click("Work the week again") }
  if step == :christmas_again { tab.click("Start Christmas again") }
  if step == :back_to_october { tab.click("Go back to a fresh October") }
  meanwhile()
  match step {
    :fling => {}
    :fling_anyway => tab.click("Fling anyway")
    :go_on => tab.click("On to Christmas")
    :start_again | :work_again | :christmas_again | :back_to_october => tab.click("Start again")
  }

  wait(2s)
}

fn saved_moves_are(tab: BrowserTab, moves: List<Move>) -> Bool {
  saved = tab.stored(:local, "progress") else ""
  saved.replace(`,"earlier_stories":[]`, "") == save_of(moves)
}

test "nothing that can't be undone is done to a week that another tab has changed" {
  set_time_limit(120s)
  (step, is_heard) = (each(Step.all), each(true, false))

  // A tab that hears of the change takes this button away.
  if step == :go_on and is_heard { return }

  // The other tab has begun again, reached the same station another way, or gone on.
  theirs = each(
    List<Move>(),
    [Move.fling],
    moves_for(1) + [:bag(:bone, :gale)],
    moves_for(2),
    List.filled(15, Move.fling),
    christmas_moves(moves_for(15), 2),
  )
  tab = open_with(moves_before(step))
  take_step(tab, step, () => tab.store(:local, "progress", save_of(theirs), is_heard: is_heard))
  expect saved_moves_are(tab, theirs)
  expect tab.has_text(css("[data-kind]"), "Another tab has changed the week")
}

test "it's done if the other tab has changed only a pencilled note" {
  set_time_limit(120s)
  step = each(Step.all)
  tab = open_with(moves_before(step))
  take_step(tab, step, () => tab.store(:local, "jottings", `[["pike","Starch"]]`))
  expect saved_moves_are(tab, moves_after(step))
}

type Run = Int where 0 <= it <= 14

test "however the week has gone, the question goes just by how many letters are in the rack" (
  run: Run,
  whims: [Whim; 5],
) {
  set_time_limit(120s)
  moves = careless_moves(run + 1, whims)
  unflung = before_last_fling(moves)
  unsorted = replay(unflung).places.count((_, place) => place == :slot)
  tab = open_with(unflung)
  tab.click(css("#fling"))
  wait(2s)
  expect saved_moves_are(tab, if unsorted == 0 { moves } else { unflung })
  if unsorted == 0 { return }

  expect tab.texts(css("dialog :is(h2, p)")) == [
    if unsorted == 1 { "Leave 1 letter unsorted?" } else { "Leave {unsorted} letters unsorted?" },
    if run == 14 {
      "This is the last bag of the week. What's left in the rack will never be delivered."
    } else {
      "The train passes only once a day, and Friday's run is the last."
    },
  ]
}
