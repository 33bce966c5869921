import tabstrip { Strip }
import ./helpers { sketch, strip_of, tab }

test "a new tab opens at the end, and is active unless it opens in the background" {
  var strip = strip_of(2)
  expect sketch(strip) == "1 2*"
  expect strip.open(focus: :background) == tab(3)
  expect sketch(strip) == "1 2* 3"
}

test "the first tab is active even if it opens in the background" {
  var strip = Strip.new()
  expect strip.active() is none
  _ = strip.open(focus: :background)
  expect sketch(strip) == "1*"
}

test "a closed tab's id isn't used again" {
  var strip = strip_of(2)
  strip.close(tab(2))
  expect strip.open() == tab(3)
}
