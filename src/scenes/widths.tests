// For scenes that check a page in windows of every width.
import test_tabs { BrowserTab, css }

// These are close together where a phone or a tablet is, and straddle each change of layout.
pub const from_320_up = [320, 360, 390, 412, 480, 640, 704, 705, 768, 769, 900, 1312, 1313, 1920]

// No match needs scrolling to sideways.
pub fn check_is_in_view(tab: BrowserTab, width: Int, target: Str) {
  expect not tab.overflows_horizontally(css("html"))
  for box in tab.bounding_boxes(target) { expect box.x >= 0.0 and box.x + box.width <= F64(width) }
}

// Each match is also on one line, which is `line` pixels high.
pub fn check_can_be_read(tab: BrowserTab, width: Int, target: Str, line: F64 = 24.0) {
  check_is_in_view(tab, width, target)
  for box in tab.bounding_boxes(target) { expect box.height < line * 1.25 }
}
