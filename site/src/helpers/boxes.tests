// Where things are on the screen.
import test_tabs { BoundingBox }

// The box of the window itself, by which any other is on the screen or off it.
pub fn screen_of(width: Int, height: Int) -> BoundingBox {
  BoundingBox { x: 0.0, y: 0.0, width: F64(width), height: F64(height) }
}

fn bottom_of(box: BoundingBox) -> F64 { box.y + box.height }

// No part of the box is outside the frame by more than `slack` pixels.
pub fn is_within(box: BoundingBox, frame: BoundingBox, slack: F64 = 0.0) -> Bool {
  frame.x - slack <= box.x
    and box.x + box.width <= frame.x + frame.width + slack
    and frame.y - slack <= box.y
    and bottom_of(box) <= bottom_of(frame) + slack
}

// The part of a frame that's under this box.
pub fn below(box: BoundingBox, frame: BoundingBox) -> BoundingBox {
  BoundingBox { ..frame, y: bottom_of(box), height: bottom_of(frame) - bottom_of(box) }
}

// A strip of this height from the top of a box.
pub fn top_of(box: BoundingBox, height: F64) -> BoundingBox { BoundingBox { ..box, height } }

test "a box that's a pixel over any edge isn't on the screen" {
  (x, y) = each((-1.0, 0.0), (1.0, 0.0), (0.0, -1.0), (0.0, 1.0))
  screen = screen_of(390, 800)
  moved = BoundingBox { ..screen, x, y }
  expect is_within(screen, screen) and not is_within(moved, screen)
  expect is_within(moved, screen, slack: 1.0)
}
