import tabstrip { Cause, GroupId, Metrics, Point }
import ./helpers { aim_at, group, headed, picture, pull, put_away, seven }
import ./helpers { sketch, strip_of, tab, the_five, the_five_collapsed, width }

test "a group can't be collapsed or expanded if it has no tab, or there are no headers" {
  eight = GroupId { number: 8 }
  var strip = the_five(), bare = the_five(Metrics {})
  expect strip.collapse(eight, :command) fails :no_such_group(eight)
  expect strip.expand(eight, :command) fails :no_such_group(eight)
  expect bare.collapse(seven, :command) fails :no_headers
  expect bare.expand(seven, :command) fails :no_headers
}

test "a collapsed group shows only its header, until one of its tabs is activated" {
  var strip = the_five()
  strip.collapse(seven, :command)
  layout = strip.layout()
  expect picture(strip) == "1@0 H7@184 4@234 5@418" and width(strip) == 182
  expect layout.headers[0].is_collapsed and strip.is_collapsed(seven)
  expect layout.hit(Point { x: 240, y: 16 }) == :tab(tab(4))
  _ = strip.open(opener: tab(2), focus: :background)
  expect sketch(strip) == "1 g7:2 g7:6 g7:3 4 5*" and strip.layout() == layout
  strip.activate(tab(3))
  expect picture(strip) == "1@0 H7@92 2@142 6@234 3@326 4@418 5@510" and width(strip) == 90
}

test "collapsing the active tab's group picks the nearest shown tab on the right, or else left" {
  var strip = the_five()
  strip.set_section(tab(1), :pinned)
  for number in [4, 5] { strip.set_section(tab(number), group(number)) }
  strip.collapse(GroupId { number: 4 }, :command)
  strip.activate(tab(2))
  strip.collapse(seven, :command)
  expect strip.active() == tab(5)
  strip.collapse(GroupId { number: 5 }, :command)
  expect strip.active() == tab(1)
  expect picture(strip) == "1@0 H7@42 H4@92 H5@142" and strip.layout().content_width == 190
}

test "a close picks a shown neighbor, and only expands a group if there's none" {
  var strip = the_five_collapsed()
  strip.activate(tab(1))
  strip.close(tab(1), :command)
  expect strip.active() == tab(4) and strip.is_collapsed(seven)
  for number in [4, 5] { strip.close(tab(number), :command) }
  expect strip.active() == tab(3) and picture(strip) == "H7@0 2@50 3@292"
  layout = strip.layout()
  expect strip.collapse(seven, :command) fails :hides_every_tab(seven)
  expect strip.layout() == layout
}

test "collapsing keeps a preview, and a hidden sibling comes before a shown neighbor" {
  var strip = strip_of(1, 600, headed)
  _ = strip.open(opener: tab(1))
  strip.set_section(tab(1), group(7))
  _ = strip.preview(opener: tab(1))
  _ = strip.open()
  strip.collapse(seven, :command)
  expect strip.preview().replaced is none and sketch(strip) == "g7:1 g7:3 2 4 5?*"
  strip.activate(tab(2))
  strip.close(tab(2), :command)
  expect sketch(strip) == "g7:1 g7:3* 4 5?" and not strip.is_collapsed(seven)
}

test "a collapse that fails doesn't keep the preview" {
  var strip = strip_of(1, 600, headed)
  strip.set_section(tab(1), group(7))
  _ = strip.preview(opener: tab(1))
  expect strip.collapse(seven, :command) fails :hides_every_tab(seven)
  expect sketch(strip) == "g7:1 g7:2?*"
}

test "a shown sibling comes before a hidden one" {
  var strip = strip_of(1, 600, headed)
  for _ in 0..3 { _ = strip.open(opener: tab(1)) }
  strip.activate(tab(3))
  put_away(edit strip, [4])
  strip.close(tab(3), :command)
  expect strip.active() == tab(2) and strip.is_collapsed(seven)
}

test "a tab that enters a collapsed group is hidden, unless it's active and so expands it" {
  var strip = the_five_collapsed()
  is_active = each(true, false)
  id = tab(if is_active { 5 } else { 4 })
  match each(0..3) {
    0 => strip.set_section(id, group(7))
    1 => strip.move(id, 2)
    _ if is_active and each(true, false) => _ = strip.preview(opener: tab(2))
    else => _ = strip.open(opener: tab(2), focus: if is_active { :foreground } else { :background })
  }

  expect strip.tabs().count(one => one.section == group(7)) == 3
  expect strip.is_collapsed(seven) == not is_active
  expect strip.layout().tabs.size == strip.tabs().size - if is_active { 0 } else { 3 }
}

test "a group that loses its last tab is no longer collapsed" {
  var strip = the_five_collapsed()
  strip.close(tab(2), :command)
  strip.move(tab(3), 0)
  strip.set_section(tab(3), group(7))
  expect picture(strip).starts_with("H7@0 1@50 ")
  if each(true, false) { strip.close(tab(3), :command) } else { strip.set_section(tab(3), :loose) }
  strip.set_section(tab(4), group(7))
  expect not strip.is_collapsed(seven) and not strip.layout().headers[0].is_collapsed
}

test "collapsing by the pointer holds the widths, so that a second click reaches the header" {
  var strip = the_five()
  strip.activate(tab(2))
  strip.pointer_moved(Point { x: 120, y: 16 })
  strip.collapse(seven, :pointer)
  expect strip.active() == tab(4) and strip.is_in_spree()
  expect picture(strip) == "1@0 H7@110 4@160 5@270" and width(strip) == 108
  strip.expand(seven, :pointer)
  expect picture(strip) == picture(the_five()) and strip.active() == tab(4)
  strip.collapse(seven, :pointer)
  strip.pointer_left()
  expect picture(strip) == "1@0 H7@184 4@234 5@418" and width(strip) == 182
}

test "expanding by the pointer starts no spree, and by a command either call ends one" {
  var strip = the_five()
  strip.collapse(seven, :command)
  strip.expand(seven, :pointer)
  expect not strip.is_in_spree() and width(strip) == 108
  strip.close(tab(5), :pointer)
  strip.collapse(seven, :command)
  expect not strip.is_in_spree() and width(strip) == 240
  strip.close(tab(4), :pointer)
  strip.expand(seven, :command)
  expect not strip.is_in_spree() and width(strip) == 182
}

test "asking for the state that a group has does nothing, even to a spree or a drag" {
  var strip = the_five()
  is_collapsed = each(true, false)
  if is_collapsed { strip.collapse(seven, :command) }
  if each(true, false) { strip.close(tab(5), :pointer) }
  if each(true, false) { strip.start_drag(tab(1), Point { x: 30, y: 16 }) }
  (layout, was_in_spree) = (strip.layout(), strip.is_in_spree())
  by = each(Cause.all)
  if is_collapsed { strip.collapse(seven, by) } else { strip.expand(seven, by) }
  expect strip.layout() == layout and strip.is_in_spree() == was_in_spree
}

test "a header that's tapped stays put as tabs open and close, though the row has scrolled" {
  var strip = strip_of(20, 600, headed)
  for number in 18..=20 { strip.set_section(tab(number), group(7)) }
  strip.collapse(seven, :pointer)
  _ = strip.open(opener: tab(1), focus: :background)
  strip.close(tab(18), :command)
  expect picture(strip).ends_with(" 17@256 H7@330")
}

test "the close button that arrives is the next shown tab's, or else the previous one's" {
  var strip = the_five_collapsed()
  point = aim_at(edit strip, tab(each(1, 4)))
  for _ in 0..3 {
    :close_button(id) = strip.layout().hit(point) else panic("no close button arrived")
    expect id.number is 1 | 4 | 5
    strip.close(id, :pointer)
  }

  // The last of those left only hidden tabs, so the group has expanded.
  expect strip.layout().hit(point) is some(:close_button(_)) and width(strip) == 182
}

test "the heir's group only brings a close button under the pointer if no other tab was shown" {
  var strip = the_five()
  link = strip.open(opener: tab(3))
  strip.set_section(link, :loose)
  (to, closed, arriving) = each((1, 0, 4), (5, 2, 1), (5, 3, 3))
  for number in [4, 5, 1][..closed] { strip.close(tab(number), :command) }
  strip.move(link, to)
  strip.collapse(seven, :command)
  point = aim_at(edit strip, link)
  strip.close(link, :pointer)
  expect strip.active() == tab(3) and strip.layout().hit(point) == :close_button(tab(arriving))
}

test "closing a hidden tab counts as a command" {
  var strip = the_five_collapsed()
  strip.close(tab(2), :pointer)
  strip.close(tab(3), :pointer)
  expect not strip.is_in_spree() and picture(strip) == "1@0 4@200 5@400"
}

test "a group that expands for the active tab doesn't move the tab that's aimed at" {
  var strip = the_five()
  link = strip.open(opener: tab(3))
  strip.move(link, 5)
  strip.collapse(seven, :pointer)
  point = aim_at(edit strip, tab(4))
  if each(true, false) { strip.close(link, :command) } else { strip.activate(tab(3)) }
  expect strip.active() == tab(3) and strip.layout().hit(point) == :close_button(tab(4))
}

test "a dragged tab passes a collapsed group in one step, and doesn't join it" {
  var strip = the_five_collapsed()
  pull(edit strip, tab(1), 100)
  strip.drop()
  expect sketch(strip) == "g7:2 g7:3 1* 4 5" and picture(strip) == "H7@0 1@50 4@234 5@418"
  pull(edit strip, tab(1), -91)
  strip.drop()
  expect sketch(strip) == "1* g7:2 g7:3 4 5"
}

test "a tab that has been dragged past a group stays past it as that changes" {
  var strip = the_five_collapsed()
  pull(edit strip, tab(1), 100)
  match each(0..3) {
    0 => strip.activate(tab(2))
    1 => _ = strip.open(opener: tab(3), focus: :background)
    else => for number in [3, 2] { strip.close(tab(number), :command) }
  }

  strip.drop()
  expect strip.tabs()[strip.tabs().size - 3].id == tab(1)
}

test "collapsing or expanding cancels a drag, and the header stays where it was drawn" {
  var strip = the_five()
  strip.collapse(seven, :pointer)
  is_collapsed = each(true, false)
  if not is_collapsed { strip.expand(seven, :pointer) }
  pull(edit strip, tab(1), 400)
  expect picture(strip).starts_with("H7@0 ")
  by = each(Cause.all)
  if is_collapsed { strip.expand(seven, by) } else { strip.collapse(seven, by) }
  expect strip.layout().dragged is none and strip.is_in_spree() == (by is :pointer)
  if by is :pointer { expect picture(strip).starts_with("1@-110 H7@0 ") }
  strip.drop()
  expect sketch(strip) == "1* g7:2 g7:3 4 5"
}

test "a group that expands during a click doesn't move the pressed tab" {
  var strip = the_five_collapsed()
  pull(edit strip, tab(each(2, 4)), 0)
  strip.activate(tab(3))
  strip.drop()
  expect sketch(strip) == "1 g7:2 g7:3* 4 5" and width(strip) == 108
}
