import test_tabs { css, wait }
import ../players { open_game, text_of }
import ../rules/record { Record }

with test_tabs

test "asking for less motion in the middle of a thump doesn't hide its crop" {
  set_time_limit(2m)
  tab = open_game(Record { seed: 1 })
  tab.set_frame_rate(5)
  tab.click("Thump")
  wait(500ms)
  tab.set_reduced_motion(true)
  tab.click("Weigh")
  wait(5s)
  expect tab.count(css(".pick")) == 1 and text_of(tab, ".notice") == text_of(tab, "#weight")
}
