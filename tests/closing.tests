import tabstrip { NotOpen }
import ./helpers { sketch, strip_of, tab }

test "closing the active tab picks its right neighbor, or else its left" {
  var strip = strip_of(3)
  strip.activate(tab(2))
  strip.close(tab(2))
  expect sketch(strip) == "1 3*"
  strip.close(tab(3))
  expect sketch(strip) == "1*"
  strip.close(tab(1))
  expect strip.active() is none and strip.tabs().is_empty()
}

test "closing another tab leaves the active one alone" {
  var strip = strip_of(3)
  strip.close(tab(1))
  expect sketch(strip) == "2 3*"
}

test "a closed tab can't be closed or activated" {
  var strip = strip_of(3)
  strip.close(tab(2))
  expect strip.close(tab(2)) fails NotOpen { id: tab(2) }
  expect strip.activate(tab(2)) fails NotOpen { id: tab(2) }
  expect sketch(strip) == "1 3*"
}
