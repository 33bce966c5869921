import tabstrip { GroupId, Metrics, Point, Strip }
import ./helpers { group, headed, picture, seven, sketch, strip_of, tab, the_five, width }

test "a group can't be collapsed or expanded if it has no tab, or there are no headers" {
  eight = GroupId { number: 8 }
  var strip = the_five(), bare = the_five(Metrics {})
  expect strip.collapse(eight) fails :no_such_group(eight)
  expect strip.expand(eight) fails :no_such_group(eight)
  expect bare.collapse(seven) fails :no_headers
  expect bare.expand(seven) fails :no_headers
}

test "a collapsed group shows only its header, until one of its tabs is activated" {
  var strip = the_five()
  strip.collapse(seven)
  layout = strip.layout()
  expect picture(strip) == "1@0 H7@184 4@234 5@418" and width(strip) == 182
  expect layout.headers[0].is_collapsed and strip.is_collapsed(seven)
  expect layout.hit(Point { x: 240, y: 16 }) == :tab(tab(4))
  _ = strip.open(opener: tab(2), focus: :background)
  expect sketch(strip) == "1 g7:2 g7:6 g7:3 4 5*" and strip.layout() == layout
  strip.activate(tab(3))
  expect picture(strip) == "1@0 H7@92 2@142 6@234 3@326 4@418 5@510" and width(strip) == 90
}

test "collapsing the active tab's group picks the nearest shown tab on the right, or else left" {
  var strip = the_five()
  strip.set_section(tab(1), :pinned)
  for number in [4, 5] { strip.set_section(tab(number), group(number)) }
  strip.collapse(GroupId { number: 4 })
  strip.activate(tab(2))
  strip.collapse(seven)
  expect strip.active() == tab(5)
  strip.collapse(GroupId { number: 5 })
  expect strip.active() == tab(1)
  expect picture(strip) == "1@0 H7@42 H4@92 H5@142" and strip.layout().content_width == 190
}

test "a close picks a shown neighbor, and only expands a group if there's none" {
  var strip = the_five()
  strip.collapse(seven)
  strip.activate(tab(1))
  strip.close(tab(1), :command)
  expect strip.active() == tab(4) and strip.is_collapsed(seven)
  for number in [4, 5] { strip.close(tab(number), :command) }
  expect strip.active() == tab(3) and picture(strip) == "H7@0 2@50 3@292"
  layout = strip.layout()
  expect strip.collapse(seven) fails :hides_every_tab(seven)
  expect strip.layout() == layout
}

test "collapsing keeps a preview, and a hidden sibling comes before a shown neighbor" {
  var strip = strip_of(1, 600, headed)
  _ = strip.open(opener: tab(1))
  strip.set_section(tab(1), group(7))
  _ = strip.preview(opener: tab(1))
  _ = strip.open()
  strip.collapse(seven)
  expect strip.preview().replaced is none and sketch(strip) == "g7:1 g7:3 2 4 5?*"
  strip.activate(tab(2))
  strip.close(tab(2), :command)
  expect sketch(strip) == "g7:1 g7:3* 4 5?" and not strip.is_collapsed(seven)
}

test "a collapse that fails doesn't keep the preview" {
  var strip = strip_of(1, 600, headed)
  strip.set_section(tab(1), group(7))
  _ = strip.preview(opener: tab(1))
  expect strip.collapse(seven) fails :hides_every_tab(seven)
  expect sketch(strip) == "g7:1 g7:2?*"
}

test "a shown sibling comes before a hidden one" {
  var strip = strip_of(1, 600, headed)
  for _ in 0..3 { _ = strip.open(opener: tab(1)) }
  strip.set_section(tab(4), group(7))
  strip.activate(tab(3))
  strip.collapse(seven)
  strip.close(tab(3), :command)
  expect strip.active() == tab(2) and strip.is_collapsed(seven)
}

test "a tab that enters a collapsed group is hidden, unless it's active and so expands it" {
  var strip = the_five()
  strip.collapse(seven)
  is_active = each(true, false)
  id = tab(if is_active { 5 } else { 4 })
  match each(0..3) {
    0 => strip.set_section(id, group(7))
    1 => strip.move(id, 2)
    _ if is_active and each(true, false) => _ = strip.preview(opener: tab(2))
    else => _ = strip.open(opener: tab(2), focus: if is_active { :foreground } else { :background })
  }

  expect strip.tabs().count(one => one.section == group(7)) == 3
  expect strip.is_collapsed(seven) == not is_active
  expect strip.layout().tabs.size == strip.tabs().size - if is_active { 0 } else { 3 }
}

test "a group that loses its last tab is no longer collapsed" {
  var strip = the_five()
  strip.collapse(seven)
  strip.close(tab(2), :command)
  strip.move(tab(3), 0)
  strip.set_section(tab(3), group(7))
  expect picture(strip).starts_with("H7@0 1@50 ")
  if each(true, false) { strip.close(tab(3), :command) } else { strip.set_section(tab(3), :loose) }
  strip.set_section(tab(4), group(7))
  expect not strip.is_collapsed(seven) and not strip.layout().headers[0].is_collapsed
}
