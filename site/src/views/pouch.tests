import test_tabs { css }
import ../rules/clerk { christmas_moves, moves_for }
import ./player { bag_for, fling_anyway, fling_bag, go_on, open_after, open_with }

with test_tabs

test "a wrong delivery begins a story, which goes on in the next pouch" {
  tab = open_after(0)
  bag_for(tab, :loam)
  bag_for(tab, :josiah)
  fling_bag(tab)
  expect tab.texts(css(".thread-title"))
    == ["A Room That Does Not Tick", "“Mr. Thrupp at the red door, Nether Sallow”"]
  expect tab.texts(css(".outcome")) == ["Happy mistake", "As addressed"]
  expect tab.texts(css("cite")) == ["Mrs. Ada Loam", "Mr. Josiah Thrupp"]
  expect tab.texts(css(".sequel")) == ["To be continued in the next pouch…"]
  expect tab.texts(css(".sighting b"))
    == ["Mrs. Hannah Pike.", "Mr. Josiah Thrupp.", "Miss Dora Ward."]

  go_on(tab)
  bag_for(tab, :mudd)
  fling_bag(tab)
  expect tab.texts(css("cite")) == ["Mr. Obadiah Mudd", "Mr. Edwin Moss"]
  expect tab.texts(css(".letter b")) == ["Prof. Ingleby wrote:"]
  expect tab.texts(css(".words"))[0] == "It was a cow."
}

test "the pouch says when a letter was passed on or returned" {
  tab = open_after(2)
  bag_for(tab, :bellini)
  bag_for(tab, :sprat)
  fling_bag(tab)
  expect tab.is_visible("Monday, past Wendmouth")
  expect tab.texts(css(".outcome")) == ["Passed on", "Returned"]
  expect tab.texts(css("cite")) == ["Mr. Luca Bellini", "Miss Constance Ward", "Mrs. Olive Sprat"]
  expect tab.count(css("dialog [aria-label='Postmarked Wendmouth, 12 October 1908']")) == 3
  tab.press("escape")
  expect tab.texts(css(".slotted")) == [
    "The Captain with the parrot, Wendmouth",
    "Mother, Nether Sallow",
    "Mr. Thrupp who does NOT whistle",
  ]
}

test "the pouch puts each new sighting under the right name" {
  tab = open_after(0)
  bag_for(tab, :pike)
  bag_for(tab, :josiah)
  fling_bag(tab)
  expect tab.texts(css(".sighting")) == [
    "Mrs. Hannah Pike. Asks every train for news of her boy at Portsmouth.",
    "Mr. Josiah Thrupp. Whistles so loudly that our driver answered.",
    "Miss Dora Ward. Raced us to the crossing on her bicycle, and won.",
  ]
}

test "a pouch has only its own week's sightings" {
  tab = open_with(christmas_moves(moves_for(15), 1) + [:bag(:poulterer, :loam)])
  fling_bag(tab)
  expect tab.texts(css(".sighting b")) == ["Mr. Obadiah Mudd.", "Mrs. Gwen Bunce."]
}

test "an empty bag brings no postcards, but its pouch still has the sightings" {
  tab = open_after(0)
  fling_anyway(tab)
  expect tab.texts(css(".pouch h2")) == ["No postcards this time"]
  expect tab.count(css(".postcard")) == 0 and tab.count(css(".sighting")) == 3
}
