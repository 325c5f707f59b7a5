// How the page tests measure where things are.
import test_tabs { BoundingBox, BrowserTab }

pub table Screen | width: Int | height: Int {
  laptop         | 1280       | 800
  narrow         | 1100       | 700
  small          | 1024       | 700
  phone          | 390        | 844
  small_phone    | 360        | 740
  sideways       | 740        | 360
}

pub fn show_on(tab: BrowserTab, screen: Screen) { tab.resize(screen.width, screen.height) }

pub fn window_of(screen: Screen) -> BoundingBox {
  BoundingBox { x: 0.0, y: 0.0, width: F64(screen.width), height: F64(screen.height) }
}

// How many pixels a box sticks out of a frame, on whichever side it sticks out most.
pub fn pixels_outside(box: BoundingBox, frame: BoundingBox) -> F64 {
  across = max(frame.x - box.x, (box.x + box.width) - (frame.x + frame.width))
  down = max(frame.y - box.y, (box.y + box.height) - (frame.y + frame.height))
  max(across, down)
}

pub fn is_inside(box: BoundingBox, frame: BoundingBox) -> Bool { pixels_outside(box, frame) <= 0.0 }

pub fn are_apart(boxes: [BoundingBox]) -> Bool {
  boxes.all(box => boxes.count(other => other.overlaps(box)) == 1)
}

test "a box is inside a frame that it fills, and not once it has moved a pixel in any direction" {
  frame = window_of(:laptop)
  (x, y) = each((-1.0, 0.0), (1.0, 0.0), (0.0, -1.0), (0.0, 1.0))
  expect is_inside(frame, frame) and not is_inside(BoundingBox { ..frame, x, y }, frame)
}
