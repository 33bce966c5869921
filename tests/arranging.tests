// Pinning, grouping and moving one tab.

import ./helpers { group, sketch, strip_of, tab }

test "a tab is pinned after the other pinned tabs, and unpinned just after them" {
  var strip = strip_of(4)
  strip.set_section(tab(3), :pinned)
  strip.set_section(tab(2), :pinned)
  strip.set_section(tab(3), :pinned)
  expect sketch(strip) == "^3 ^2 1 4*"
  strip.set_section(tab(3), :loose)
  expect sketch(strip) == "^2 3 1 4*"
}

test "a tab joins a group at its nearer end" {
  var strip = strip_of(5)
  for number in [3, 1, 5] { strip.set_section(tab(number), group(1)) }
  expect sketch(strip) == "2 g1:1 g1:3 g1:5* 4"
}

test "a tab leaves a group by its nearer end, and by the right one on a tie" {
  var strip = strip_of(6)
  for number in 1..=6 { strip.set_section(tab(number), group(1)) }
  strip.set_section(tab(2), :loose)
  strip.set_section(tab(4), group(2))
  expect sketch(strip) == "2 g1:1 g1:3 g1:5 g1:6* g2:4"
}

test "pinning takes a tab out of its group, and grouping unpins it" {
  var strip = strip_of(3)
  for number in 1..=3 { strip.set_section(tab(number), group(1)) }
  for number in [2, 3] { strip.set_section(tab(number), :pinned) }
  expect sketch(strip) == "^2 ^3* g1:1"
  strip.set_section(tab(2), group(2))
  expect sketch(strip) == "^3* g2:2 g1:1"
}

test "a move stops at the ends, and at the line between pinned tabs and the rest" {
  var strip = strip_of(4)
  for number in [1, 2] { strip.set_section(tab(number), :pinned) }
  strip.move(tab(1), 3)
  strip.move(tab(4), 0)
  expect sketch(strip) == "^2 ^1 4* 3"
  strip.move(tab(1), Int.min_value())
  strip.move(tab(4), Int.max_value())
  expect sketch(strip) == "^1 ^2 3 4*"
}

test "a tab joins a group inside it, stays at its edge, and leaves beyond that" {
  var strip = strip_of(4)
  for number in [2, 3] { strip.set_section(tab(number), group(1)) }
  strip.move(tab(1), 2)
  expect sketch(strip) == "g1:2 g1:3 1 4*"
  strip.move(tab(1), 1)
  expect sketch(strip) == "g1:2 g1:1 g1:3 4*"
  strip.move(tab(1), 2)
  expect sketch(strip) == "g1:2 g1:3 g1:1 4*"
  strip.move(tab(1), 3)
  expect sketch(strip) == "g1:2 g1:3 4* 1"
}

test "a group's only tab takes the group along" {
  var strip = strip_of(3)
  strip.set_section(tab(1), group(1))
  strip.move(tab(1), 2)
  expect sketch(strip) == "2 3* g1:1"
}
