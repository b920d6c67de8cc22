import test_tabs
import ./testing/tabs { open_game }

with test_tabs

test "clicking and typing at random doesn't break the page" {
  set_time_limit(2m)
  open_game().run_random_steps(40)
}
