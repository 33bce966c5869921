// Reads a layout as one row of tabs and headers.

import tabstrip { Hit, Layout, Rect }
import ../helpers { find_header, find_tab }

// A tab or a header.
pub data Part { hit: Hit, rect: Rect, is_pinned: Bool }

// Returns all that isn't being dragged. The tabs and the headers each keep the layout's order.
pub fn standing(layout: Layout) -> List<Part> {
  var parts = List<Part>()
  for placed in layout.tabs {
    if layout.dragged == placed.tab.id { continue }
    is_pinned = placed.tab.section is :pinned
    parts.push(Part { hit: :tab(placed.tab.id), rect: placed.rect, is_pinned })
  }

  var at = 0
  for header in layout.headers {
    if layout.dragged_header == header.group { continue }
    while at < parts.size and parts[at].rect.x < header.rect.x { at += 1 }
    parts.insert(at, Part { hit: :header(header.group), rect: header.rect, is_pinned: false })
    at += 1
  }

  parts
}

pub fn rect_of(layout: Layout, hit: Hit) -> Rect? {
  match hit {
    :tab(id) | :close_button(id) => find_tab(layout, id)?.rect
    :header(id) => find_header(layout, id)?.rect
  }
}
