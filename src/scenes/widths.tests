// The widths of window that pages are tried in, and the checks of what fits in them. Each check is
// of every match of `target`, in a tab that has been resized.
import test_tabs { BrowserTab, css }

// These are for a test whose answer is worked out for one window.
pub const narrowest = 320
pub const phone = 390
pub const laptop = 1366

// These are for a tab with a touch screen.
pub const of_phones: List<Int> = [narrowest, 360, phone, 412]

// Any other test tries these. They have the usual screens, and straddle each change of layout.
pub const all =
  of_phones + [480, 500, 640, 704, 705, 720, 768, 769, 900, 1000, 1280, 1312, 1313, 1920]

// The page doesn't scroll sideways, and each match is between the sides of the window.
pub fn check_fits_across(tab: BrowserTab, width: Int, target: Str) {
  expect not tab.overflows_horizontally(css("html"))
  check_is_between(tab, 0.0, F64(width), target)
}

// Each match also stays between the sides of `container`.
pub fn check_fits_within(tab: BrowserTab, width: Int, target: Str, container: Str) {
  check_fits_across(tab, width, target)
  box = tab.bounding_box(container)
  check_is_between(tab, box.x, box.x + box.width, target)
}

// Each match fits across, and is on one line, which is `line` pixels high.
pub fn check_fits_one_line(tab: BrowserTab, width: Int, target: Str, line: F64 = 24.0) {
  check_fits_across(tab, width, target)
  for box in tab.bounding_boxes(target) { expect box.height < line * 1.25 }
}

// No match covers another.
pub fn check_are_apart(tab: BrowserTab, target: Str) {
  boxes = tab.bounding_boxes(target)
  for i, box in boxes { expect not boxes[..i].any(other => other.overlaps(box)) }
}

fn check_is_between(tab: BrowserTab, left: F64, right: F64, target: Str) {
  for box in tab.bounding_boxes(target) { expect box.x >= left and box.x + box.width <= right }
}
