import test_tabs
import ./helpers { open_quarrel }

with test_tabs

test "clicking about at random breaks nothing" {
  set_time_limit(120s)
  tab = open_quarrel("The Plunger")
  tab.run_random_steps(40)
}
