// These read the chalk back from the canvas, as a player would.
import test_tabs { BrowserTab, css, wait }
import ../helpers/games { motley, motley_spots }
import ../helpers/pixels { color_at, colors_along, is_amber }
import ../helpers/presses { open_still, text_of }
import ../rules/knock { Voice }
import ../rules/record { Record }
import ../rules/yard { Move }

with test_tabs

type Point = (F64, F64)

// The top left corner of the log on the bench, and of the near half of a split one.
const bench: Point = (90.0, 378.0)
const face: Point = (96.0, 356.0)

fn middle_of(spot: Int, corner: Point) -> Point {
  (corner.0 + 48.0 + F64(spot % 8) * 96.0, corner.1 + 40.0 + F64(spot / 8) * 80.0)
}

// The colors across a mark, at this height above the line that its word stands on. A row of dots
// moves the word up.
fn scan(tab: BrowserTab, middle: Point, has_dots: Bool, height: F64) -> List<(Int, Int, Int)> {
  y = middle.1 + (if has_dots { 1.0 } else { 7.0 }) - height
  colors_along(tab, List.filled_by(41, n => middle.0 - 30.0 + F64(n) * 1.5), y)
}

fn is_chalk(color: (Int, Int, Int)) -> Bool { color.0 > 130 }

// Tells the words apart by their shapes. Only "ring" has a tail. "Hollow" has a tall letter at the
// far left, "thud" has one a little left of its middle, and "rattle" has one only on the right.
fn word_at(tab: BrowserTab, middle: Point, has_dots: Bool) -> Voice? {
  if scan(tab, middle, has_dots, -3.0).any(is_chalk) { return :ring }
  first_tall = try scan(tab, middle, has_dots, 13.0).find_where(is_chalk)
  if first_tall < 7 { :hollow } else if first_tall < 17 { :thud } else { :rattle }
}

fn ink_at(tab: BrowserTab, middle: Point, has_dots: Bool) -> (Int, Int, Int) {
  scan(tab, middle, has_dots, 5.0).max_by(color => color.0) else panic("a scan is never empty")
}

fn distance(a: (Int, Int, Int), b: (Int, Int, Int)) -> Int {
  (a.0 - b.0).abs() + (a.1 - b.1).abs() + (a.2 - b.2).abs()
}

// The spots that have a mark, which is on a dark plate that's a little wider than any word.
fn marked_spots(tab: BrowserTab, corner: Point) -> List<Int> {
  List.filled_by(16, spot => Int(spot)).filter(spot => {
    (x, y) = middle_of(spot, corner)
    colors_along(tab, [x - 36.0, x + 36.0], y).all(color => color.0 < 80)
  })
}

test "each mark has its knock's word, in the color that the legend gives it" {
  set_time_limit(2m)
  tab = open_still(motley)
  marks = [
    (1, true, (201, 189, 214)),
    (3, true, (255, 243, 209)),
    (12, false, (191, 224, 245)),
    (15, false, (255, 159, 138)),
  ]
  for (name, _) in motley_spots { tab.click("Knock at {name}") }
  for index, (spot, has_dots, color) in marks {
    expect word_at(tab, middle_of(spot, bench), has_dots) == motley_spots[index].1
    expect distance(ink_at(tab, middle_of(spot, bench), has_dots), color) < 12
  }
}

test "last month's chalk is faint until it's knocked again, and a thump wipes it all" {
  set_time_limit(2m)
  tab = open_still(motley)

  // This spot thuds in both months, and has one dot in the first.
  (x, y) = middle_of(9, bench)
  bare = ink_at(tab, (x, y), true).0
  tab.click("Knock at bottom 2")
  expect ink_at(tab, (x, y), true).0 > 245 and is_amber(color_at(tab, x, y + 11.0))

  tab.click("Wait a month")
  tab.click("Knock at top 4")
  expect bare + 20 < ink_at(tab, (x, y), true).0 < 190 and not is_amber(color_at(tab, x, y + 11.0))
  expect ink_at(tab, middle_of(3, bench), true).0 > 245

  tab.click("Knock at bottom 2")
  expect ink_at(tab, (x, y), true).0 > 245

  tab.click("Thump")
  expect text_of(tab, ".notice").starts_with("Nothing comes.")
  expect ink_at(tab, (x, y), true).0 < bare + 20
}

test "each frame of a replay has the knocks that were made on its wood, and no others" {
  set_time_limit(2m)

  // This is the motley beech, knocked before and after its soak and in its last month.
  tab = open_still(Record {
    ..motley,
    moves: motley.moves[..13] + [
      Move.knock(0, 1), :knock(0, 12), :force(0, :soak), :knock(0, 1), :wait, :wait, :knock(0, 15),
    ],
  })

  tab.click("Split")
  tab.click("Split it")
  expect marked_spots(tab, face) == [15] and word_at(tab, middle_of(15, face), false) == :rattle

  for (position, spots) in [(10, List<Int>()), (11, [1, 12]), (12, [1]), (13, []), (14, [15])] {
    tab.type("Moment in the log’s life", "{position}")
    expect marked_spots(tab, face) == spots
  }

  tab.type("Moment in the log’s life", "12")
  expect word_at(tab, middle_of(1, face), false) == :hollow
}

test "each spot's button lies over the wood that it knocks on" {
  tab = open_still(motley)
  tab.resize(each(1280, 390), 800)
  picture = tab.bounding_box(css("#bench"))
  (across, down) = (picture.width / 960.0, picture.height / 600.0)
  for spot in 0..16 {
    button = tab.bounding_box("Knock at {if spot < 8 { "top" } else { "bottom" }} {spot % 8 + 1}")
    (x, y) = middle_of(spot, bench)
    expect (button.x - picture.x).is_near((x - 48.0) * across, 1.0)
    expect (button.y - picture.y).is_near((y - 40.0) * down, 1.0)
    expect button.width.is_near(96.0 * across, 1.0) and button.height.is_near(80.0 * down, 1.0)
  }
}

// In type of 11 pixels, "hollow" is 30 pixels long, and its first letter is 7.5 tall.
test "on a phone, the chalk's type is at least 11 pixels each way" {
  set_time_limit(2m)
  tab = open_still(motley)
  tab.click("Knock at top 2")
  tab.resize(390, 800)
  wait(1s)
  picture = tab.bounding_box(css("#bench"))
  (x, y) = middle_of(1, bench)
  (middle, foot) = (x * picture.width / 960.0, (y + 1.0) * picture.height / 600.0)
  offsets = List.filled_by(81, n => F64(n) / 2.0 - 20.0)
  inked = offsets.filter(along => tab.color_at(css("#bench"), middle + along, foot - 3.0).r > 130)
  expect (inked.last() else 0.0) - (inked.first() else 0.0) >= 30.0
  expect offsets.any(along => tab.color_at(css("#bench"), middle + along, foot - 7.5).r > 130)
}
