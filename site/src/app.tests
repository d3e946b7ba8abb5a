// These tests are about the page as a whole. The others are in files named for their subjects.
import test_tabs
import ./helpers { open }

with test_tabs

test "no run of clicks, keys and reloads makes the page panic" {
  set_time_limit(2m)
  tab = open("/?field=7")
  tab.run_random_steps(60)
}
