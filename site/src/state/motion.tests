import test_tabs { BrowserTab, css, wait }
import ../helpers/pixels { colors_along }
import ../helpers/presses { open_game, text_of }
import ../rules/luck { Luck }
import ../rules/record { Record }
import ../rules/yard { Move }

with test_tabs

test "asking for less motion in the middle of a thump doesn't hide its crop" {
  set_time_limit(2m)
  tab = open_game(Record { seed: 1 })
  tab.set_frame_rate(5)
  tab.click("Thump")
  wait(500ms)
  tab.set_reduced_motion(true)
  tab.click("Weigh")
  wait(5s)
  expect tab.count(css(".pick")) == 1 and text_of(tab, ".notice") == text_of(tab, "#weight")
}

// The controls that lie over the log, and the colors in a line across its top.
fn bench_of(tab: BrowserTab) -> (List<Text>, List<(Int, Int, Int)>) {
  xs = List.filled_by(12, n => 120.0 + F64(n) * 60.0)
  (tab.texts(css(".stage button")), colors_along(tab, xs, 385.0))
}

const gestures: List<(List<Move>, Text)> = [
  ([], "Knock at top 4"),
  ([], "Weigh"),
  ([], "Thump"),
  ([], "Soak"),
  ([:force(0, :thump)], "Pick 27 mushrooms"),
]

test "a gesture that's cut short leaves the bench as a reload would" {
  set_time_limit(5m)
  for (moves, button) in gestures {
    tab = open_game(Record { seed: 1, moves })
    tab.set_frame_rate(5)
    tab.click(button)
    wait(500ms)
    tab.set_reduced_motion(true)
    tab.click("Weigh")
    wait(4s)
    at_rest = bench_of(tab)
    tab.reload()
    expect at_rest == bench_of(tab)
    tab.set_reduced_motion(false)
    tab.close()
  }
}

// Rain falls straight down, so this looks along the path of the first drop.
fn shows_rain(tab: BrowserTab) -> Bool {
  scale = tab.bounding_box(css("#air")).width / 960.0
  x = Luck { seed: 12 }.about(0).between(0.0, 960.0)
  for y in 4..600 by 8 {
    if tab.color_at(css("#air"), x * scale, F64(y) * scale).a > 0 { return true }
  }

  false
}

test "rain shows only while motion is welcome, however often that changes" {
  set_time_limit(2m)
  tab = open_game(Record { seed: 1, moves: List.filled(15, Move.wait) })
  tab.set_frame_rate(5)
  expect text_of(tab, "#weather") == "25 °C and rainy"
  for is_reduced in [false, true, false, true] {
    tab.set_reduced_motion(is_reduced)
    wait(1s)
    expect shows_rain(tab) == not is_reduced
  }
}

test "a thump that takes over from a knock still keeps its secret" {
  tab = open_game(Record { seed: 1 })
  tab.set_frame_rate(5)
  tab.click("Knock at top 4")
  always(
    () => not text_of(tab, ".notice").contains("flush") and tab.count(css(".glance.crop")) == 0,
    () => {
      tab.click("Thump")
      wait(1s)
    },
  )

  wait(2s)
  expect text_of(tab, ".notice").contains("flush") and tab.count(css(".glance.crop")) == 1
}
