import test_tabs { becomes_true, wait }

import ./testing/gestures { press_times }
import ./testing/reading { portrait, remark, says_still_air, wait_for_portrait }
import ./testing/tabs { open_game }

with test_tabs

test "the README's first round is won in one throw, and the narrator tells it in order" {
  set_time_limit(2m)
  tab = open_game()
  tab.press("b")
  tab.click("Start over")
  wait(3s)
  for (key, times) in [("5", 1), ("left", 3), ("up", 7)] { press_times(tab, key, times) }
  expect says_still_air(tab) and remark(tab) == "Aiming 14° right, at 84% power. Space throws."
  tab.press("space")
  for words in [
    "Up goes the lunchbox.",
    "A hit! The left shoe is working loose.",
    "The left shoe has come loose!",
    "You have the lunchbox back.",
    "The tree is empty. Time to gather everything up.",
  ] {
    expect becomes_true(5s, () => remark(tab) == words)
  }

  wait_for_portrait(tab)
  expect portrait(tab) == "Everything Recovered. Child with both shoes on. Tree no. 1, in 1 throw."
}

test "clicking and typing at random doesn't break the page" {
  set_time_limit(2m)
  open_game().run_random_steps(40)
}
