// These read the canvas back, and compare it with what's hidden in the log.
import test_tabs { BrowserTab, css }
import ../helpers/boxes { is_within }
import ../helpers/games { game_under, slow_oak_after }
import ../helpers/pixels { brightness_at, color_at, colors_along, is_amber, plugs_on_bark }
import ../helpers/presses { go_to_place, open_still, text_of }
import ../rules/bed_log { BedLog }
import ../rules/record { Record }
import ../rules/wood { Bit, Wood }
import ../rules/yard { Move }

with test_tabs

// A beech whose plugs are all to the left of its middle, so a picture that's mirrored looks wrong.
const lopsided = Record {
  seed: 4,
  moves: [Move.split(0), :drill(0, :beech, [3, 5, 7, 9, 20, 22, 24])] + List.filled(13, Move.wait),
}

fn hidden_log(saved: Record) -> BedLog {
  saved.replay().yard.places[0] else panic("there's no log")
}

fn bits_in(wood: Wood, left: Int, top: Int, across: Int, down: Int) -> List<Bit> {
  List.filled_by(across * down, n => wood.bits[(top + n / across) * 64 + left + n % across])
}

test "each knock's words, its chalk dots and the estimate match the wood" {
  (wood, tab) = (hidden_log(lopsided).wood, open_still(lopsided))
  var total = 0
  for (side, number) in [("top", 2), ("bottom", 4), ("top", 8)] {
    (left, top) = (number * 8 - 8, if side == "top" { 0 } else { 8 })
    bits = bits_in(wood, left, top, 8, 8)
    dots =
      (F64(bits.count(bit => bit == :held(:shiitake, :stocked))) / 5.0).round().to_int_clamped()
    total += dots
    tab.click("Knock at {side} {number}")
    expected = if number == 8 {
      "A dry rattle of wild fungus, with no food to speak of."
    } else {
      "A dull thud of living shiitake, with {dots} dots of food."
    }

    expect text_of(tab, ".notice") == expected
    expect dots_drawn(tab, 138.0 + F64(left) * 12.0, 418.0 + F64(top) * 10.0, dots) == dots
  }

  expect text_of(tab, "#estimate strong") == "about {total * 16 / 3} dots"

  // The gauge is full at 90 dots, so its notch for 30 is a third of the way along.
  (gauge, bar) = (tab.bounding_box(css(".gauge")), tab.attribute(css(".gauge i"), "style") else "")
  expect 0 < total * 16 / 3 < 90 and bar.contains("{total * 16 / 3 * 100 / 90}%")
  expect (tab.bounding_box(css(".gauge b")).x - gauge.x).is_near(gauge.width / 3.0, 2.0)
}

// Counts the dots under a mark's word. They're in rows of five, each centered on x.
fn dots_drawn(tab: BrowserTab, x: F64, middle: F64, expected: Int) -> Int {
  rows = max(expected.ceil_div(5), 1)
  var count = 0
  for row in 0..rows {
    for step in -4..=4 {
      y = middle + 17.0 - F64(rows) * 6.0 + F64(row) * 12.0
      if is_amber(color_at(tab, x + F64(step) * 6.25, y)) { count += 1 }
    }
  }

  count
}

test "mushrooms are drawn over the colony that bore them, and go when they're picked" {
  thumped = Record { ..lopsided, moves: lopsided.moves + [Move.force(0, :thump)] }
  (log, tab) = (hidden_log(thumped), open_still(thumped))
  expect text_of(tab, ".pick") == "Pick {log.mushrooms.size} mushrooms"

  // Only the mushrooms along the top stand out above the log, where the canvas is otherwise clear.
  feet = log.mushrooms
    .filter(mushroom => mushroom.cell < 64)
    .map(mushroom => 96.0 + F64(mushroom.cell) * 12.0)
  places = List.filled_by(38, n => 100.0 + F64(n) * 20.0)
  drawn = places.filter(x => brightness_at(tab, x, 368.0) > 0)
  expect not drawn.is_empty() and drawn.all(x => feet.any(foot => (foot - x).abs() < 60.0))

  tab.click(css(".pick"))
  expect drawn.all(x => brightness_at(tab, x, 368.0) == 0)
  expect text_of(tab, ".notice") == "That’s {text_of(tab, "#harvest")} for the basket."
}

test "a replay stands each mushroom on the bit of bark that bore it, in that frame alone" {
  set_time_limit(2m)
  thumped = Record { ..lopsided, moves: lopsided.moves + [Move.force(0, :thump)] }
  (log, tab) = (hidden_log(thumped), open_still(thumped))
  tab.click("Split")
  tab.click("Split it")
  expect stems_drawn(tab).is_empty()
  tab.type("Moment in the log’s life", "13")
  expect not log.mushrooms.is_empty()
  expect stems_drawn(tab) == log.mushrooms.map(mushroom => Int(mushroom.cell)).sorted()
}

// The cells of a split log that have a pale stem just outside their bark.
fn stems_drawn(tab: BrowserTab) -> List<Int> {
  var cells = List<Int>()
  for (first_cell, y) in [(0, 351.0), (960, 521.0)] {
    for column, color in colors_along(tab, List.filled_by(64, n => 102.0 + F64(n) * 12.0), y) {
      if color.0 > 170 { cells.push(first_cell + column) }
    }
  }

  cells
}

// The holes that have a dowel in a split log, which shows by the dark line down each of its sides.
fn dowels_drawn(tab: BrowserTab, top: F64, bottom: F64) -> List<Int> {
  var holes = List<Int>()
  for hole in 0..32 {
    (x, y) = (120.0 + F64(hole % 16) * 48.0, if hole < 16 { top } else { bottom })
    reds = colors_along(tab, [x - 8.0, x - 5.0, x + 5.0, x + 8.0], y).map(color => color.0)
    if reds[1] - reds[0] > 15 and reds[2] - reds[3] > 15 { holes.push(hole) }
  }

  holes
}

test "a plug that's added in January is on the bark, and in the replay from January on" {
  set_time_limit(2m)
  (eight, nine) = ([1, 5, 9, 13, 18, 22, 26, 30], [1, 5, 7, 9, 13, 18, 22, 26, 30])
  tab = open_still(slow_oak_after(9, more: [Move.add_plugs(1, [7])]))
  go_to_place(tab, 2)
  expect plugs_on_bark(tab) == nine
  for button in ["Wait a month", "Wait a month", "Split", "Split it"] { tab.click(button) }
  for position, date in [
    "December, year 1", "January, year 2", "February, year 2", "March, year 2",
  ] {
    tab.type("Moment in the log’s life", "{position + 8}")
    expect text_of(tab, "#frame-date") == date
    for (top, bottom) in [(361.0, 511.0), (307.0, 157.0)] {
      expect dowels_drawn(tab, top, bottom) == if position == 0 { eight[..] } else { nine[..] }
    }
  }
}

// What shows just above a log that's in a crib.
fn skyline(tab: BrowserTab, place: Int) -> List<(Int, Int, Int)> {
  xs = List.filled_by(20, n => 404.0 + F64(n) * 8.0)
  colors_along(tab, xs, 269.0 - F64(place) * 46.0, canvas: "#yard")
}

test "in the stack, only the log that fruited has mushrooms, and not while it's on the bench" {
  set_time_limit(2m)
  tab = open_still(Record { seed: 1, moves: [Move.restack(:crib), :drill(1, :birch, [4])] })
  (oak, birch) = (skyline(tab, 0), skyline(tab, 1))
  tab.click("Thump")
  expect skyline(tab, 0) == oak
  go_to_place(tab, 3)
  expect skyline(tab, 0) != oak and skyline(tab, 1) == birch
}

fn is_bare_beech(color: (Int, Int, Int)) -> Bool {
  (color.0 - 185).abs() < 20 and (color.1 - 133).abs() < 18 and (color.2 - 88).abs() < 14
}

// How each fungus looks on beech, under an average amount of grain.
const swatches = [
  ("shiitake", (225, 205, 175)),
  ("turkey_tail", (112, 130, 160)),
  ("split_gill", (190, 120, 95)),
  ("green_mold", (130, 145, 95)),
]

fn looks_like(color: (Int, Int, Int)) -> Text {
  nearest = swatches.min_by(
    ((_, (red, green, blue))) => (red - color.0).pow(2)
      + (green - color.1).pow(2)
      + (blue - color.2).pow(2)
  )
  (nearest else panic("there are no swatches")).0
}

test "a split log shows each fungus and the food where they really are" {
  set_time_limit(2m)
  (wood, tab) = (hidden_log(lopsided).wood, open_still(lopsided))
  tab.click("Split")
  tab.click("Split it")
  var seen = Set<Text>()
  for row in [4, 7, 11] {
    for column in 1..63 by 2 {
      // Borders are inked over, so this looks only at bits whose neighbors have the same owner.
      bit = wood.bits[row * 64 + column]
      owner = bit.owner() else continue
      if bits_in(wood, column - 1, row - 1, 3, 3).any(other => other.owner() != owner) { continue }
      (x, down) = (102.0 + F64(column) * 12.0, 5.0 + F64(row) * 10.0)
      expect looks_like(color_at(tab, x, 312.0 - down)) == owner.name
      expect is_amber(color_at(tab, x, 356.0 + down)) == (bit == :held(:shiitake, :stocked))
      seen.add(owner.name)
    }
  }

  expect seen.size >= 3

  // Back at the start of the film, the left end of each half is still bare beech.
  expect not is_bare_beech(color_at(tab, 102.0, 436.0))
  tab.type("Moment in the log’s life", "0")
  expect is_bare_beech(color_at(tab, 102.0, 436.0)) and is_bare_beech(color_at(tab, 102.0, 232.0))
}

test "on a phone, the whole log shows, and each spot is at least 40 pixels each way" {
  tab = open_still(game_under(1))
  width = each(390, 360)
  tab.resize(width, 800)
  spots = tab.bounding_boxes(css("[aria-label^=Knock]"))
  expect spots.size == 16 and spots.all(spot => spot.width >= 40.0 and spot.height >= 40.0)

  // With its rounded ends, the log runs from 64 to 897 in the picture's units.
  (frame, picture) = (tab.bounding_box(css(".stage")), tab.bounding_box(css("#bench")))
  expect frame.x == 0.0 and frame.width == F64(width)
  expect picture.x + picture.width * 64.0 / 960.0 >= 0.0
  expect picture.x + picture.width * 897.0 / 960.0 <= frame.width
  expect spots.all(spot => is_within(spot, frame))
}

test "a wide window shows all of the picture, in its own shape" {
  tab = open_still(game_under(1))
  tab.resize(each(1280, 600), 800)
  picture = tab.bounding_box(css("#bench"))
  expect picture == tab.bounding_box(css(".stage"))
  expect picture.height.is_near(picture.width * 600.0 / 960.0, 0.1)
}

// It's whole, it's clear of the message and the log, and a screen reader isn't told to skip it.
fn expect_age_in_view(tab: BrowserTab, age: Str) {
  expect text_of(tab, "#age") == age and not tab.overflows_horizontally(css("#age"))
  expect tab.count(css(":is([aria-hidden=true], [role=img]) #age, #age[aria-hidden=true]")) == 0
  box = tab.bounding_box(css("#age"))
  expect is_within(box, tab.bounding_box(css(".stage")))
  for other in tab.bounding_boxes(css(".scene [role=status], .stage button")) {
    expect not box.overlaps(other)
  }
}

test "at every width, the log on the bench has its age, and nothing else does" {
  set_time_limit(2m)
  tab = open_still(Record { seed: 10, rules: 3 })
  for width in [320, 390, 540, 541, 640, 641, 900, 901, 1360] {
    tab.resize(width, 800)
    expect_age_in_view(tab, "20 months old")
  }

  tab.resize(each(390, 1360), 800)
  tab.click("More plugs")
  expect_age_in_view(tab, "20 months old")
  go_to_place(tab, 2)
  expect tab.count(css("#age")) == 0
  tab.click("Drill and plug")
  expect_age_in_view(tab, "Just drilled")
  tab.click("Wait a month")
  expect_age_in_view(tab, "1 month old")

  // Grandmother's oak is back on the bench, but it's the split log that shows.
  for button in ["Split", "Split it"] { tab.click(button) }
  go_to_place(tab, 1)
  tab.click("Look inside")
  expect tab.count(css("#age")) == 0
}
