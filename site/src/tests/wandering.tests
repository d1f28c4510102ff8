import test_tabs { open_tab }

test "clicking and typing at random never breaks the page" with test_tabs {
  set_time_limit(120s)
  open_tab("/").run_random_steps(80)
}
