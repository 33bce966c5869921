// Which tab is active after a close.

import tabstrip { NotOpen }
import ./helpers { headed, picture, put_away, seven, sketch, strip_of, tab, the_five_collapsed }

test "closing the active tab picks its right neighbor, or else its left" {
  var strip = strip_of(3)
  strip.activate(tab(2))
  strip.close(tab(2), :command)
  expect sketch(strip) == "1 3*"
  strip.close(tab(3), :command)
  expect sketch(strip) == "1*"
  strip.close(tab(1), :command)
  expect strip.active() is none and strip.tabs().is_empty()
}

test "closing another tab leaves the active one alone" {
  var strip = strip_of(3)
  strip.close(tab(1), :command)
  expect sketch(strip) == "2 3*"
}

test "a closed tab can't be closed or activated" {
  var strip = strip_of(3)
  strip.close(tab(2), :command)
  expect strip.close(tab(2), :command) fails NotOpen { id: tab(2) }
  expect strip.activate(tab(2)) fails NotOpen { id: tab(2) }
  expect sketch(strip) == "1 3*"
}

test "closing the active tab picks a sibling, then the opener, then a neighbor" {
  var strip = strip_of(2)
  for _ in 0..3 { _ = strip.open(opener: tab(1)) }
  for (closed, next) in [(4, 5), (5, 3), (3, 1), (1, 2)] {
    strip.activate(tab(closed))
    strip.close(tab(closed), :command)
    expect strip.active() == tab(next)
  }
}

test "a distant sibling comes before a nephew next door" {
  var strip = strip_of(1)
  first = strip.open(opener: tab(1))
  _ = strip.open(opener: first)
  second = strip.open(opener: tab(1))
  strip.activate(first)
  strip.close(first, :command)
  expect strip.active() == second
}

test "tabs are still siblings after their opener has closed" {
  var strip = strip_of(1)
  first = strip.open(opener: tab(1))
  second = strip.open(opener: tab(1))
  _ = strip.open(focus: :background)
  strip.close(tab(1), :command)
  strip.close(second, :command)
  expect strip.active() == first
}

test "tabs that had no opener aren't siblings" {
  var strip = strip_of(1)
  child = strip.open(opener: tab(1))
  strip.close(strip.open(), :command)
  expect strip.active() == child
}

test "a close picks a shown neighbor, and only expands a group if there's none" {
  var strip = the_five_collapsed()
  strip.activate(tab(1))
  strip.close(tab(1), :command)
  expect strip.active() == tab(4) and strip.is_collapsed(seven)
  for number in [4, 5] { strip.close(tab(number), :command) }
  expect strip.active() == tab(3) and picture(strip) == "H7@0 2@50 3@292"
  layout = strip.layout()
  expect strip.collapse(seven, :command) fails :hides_every_tab(seven)
  expect strip.layout() == layout
}

test "a shown sibling comes before a hidden one" {
  var strip = strip_of(1, 600, headed)
  for _ in 0..3 { _ = strip.open(opener: tab(1)) }
  strip.activate(tab(3))
  put_away(edit strip, [4])
  strip.close(tab(3), :command)
  expect strip.active() == tab(2) and strip.is_collapsed(seven)
}
