import test_tabs { wait }

import ./rules/vector { Vector }
import ./testing/gestures { throw }
import ./testing/reading { places, remark }
import ./testing/tabs { open_game }

test "the narrator says how a thing is stuck" {
  round = Round(1)
  expect remark_on(:stuck(:ball, :fork(1)), round) == "The ball is wedged in a fork."
  expect remark_on(:stuck(:rake, :hook(9)), round) == "The rake is hanging by its tines."
  expect remark_on(:stuck(:lunchbox, :hook(9)), round) == "The lunchbox is hanging by its handle."
}

test "the page says its own name when the second shoe sticks" with test_tabs {
  tab = open_game()
  throw(tab, 44.0, 80.0)
  wait(2s)
  expect places(tab) == "in the tree, in the tree, in hand, in hand, in hand"
  expect remark(tab) == "Now both shoes are stuck."
}

test "the title isn't spoken while only one shoe is stuck" {
  round = Round(1)
  expect remark_on(:stuck(:left_shoe, :hook(9)), round) == "The left shoe is hanging by its laces."
  expect outburst_at(:stuck(:left_shoe, :hook(9)), round) == "Not again."
}

test "a hit is remarked on only if it's on something in the tree" {
  round = Round(1)
  expect remark_on(:knocked(:left_shoe, Vector {}, 1.0), round)
    == "A hit! The left shoe is still stuck fast."
  expect remark_on(:knocked(:ball, Vector {}, 1.0), round) is none
}

test "the tree isn't called empty while the shoe is in it" {
  expect remark_on(:landed(:ball), Round(1)) == "The ball is on the ground. Pick it to fetch it."
}

expect grip_phrase(0.5) == "working loose" and grip_phrase(0.1) == "barely holding on"
