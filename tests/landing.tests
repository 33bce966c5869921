// A slow, plain version of the rules for a drag. It lays the row out for every place that the tab
// could have, and takes the nearest.

import random
import tabstrip { Metrics, Section, Strip, Tab }
import ./helpers { Recipe, placed_tab, pull, random_strip }
import ./model { is_legal }

const sizes = Metrics { pinned_width: 5, min_width: 8, max_width: 8, close_size: 0, close_inset: 0 }

// The tabs as they'd be if the dragged one, which is at `at`, landed here.
data Place { tabs: List<Tab>, at: Int, x: Int }

fn is_hidden(strip: Strip, section: Section) -> Bool {
  section is :grouped(id) and strip.is_collapsed(id)
}

fn left_edge(strip: Strip, metrics: Metrics, tabs: [Tab], at: Int) -> Int {
  var x = 0
  for i, one in tabs[..at + 1] {
    is_first = tabs[..i].all(other => other.section != one.section)
    if metrics.header_width > 0 and one.section is :grouped(_) and is_first {
      x += metrics.header_width + metrics.gap
    }

    if i < at and not is_hidden(strip, one.section) {
      x += metrics.gap
        + if one.section is :pinned { metrics.pinned_width } else { metrics.max_width }
    }
  }

  x
}

// Returns the allowed places from left to right.
fn places(strip: Strip, metrics: Metrics, from: Int) -> List<Place> {
  var others = copy strip.tabs(), found = List<Place>()
  dragged = others.remove(from)
  for at in 0..=others.size {
    (left, right) = (others.get(at - 1)?.section, others.get(at)?.section else :loose)

    // Without a header to pass, a tab keeps its section if it may, or else is loose if it may.
    is_at_header = metrics.header_width > 0 and right is :grouped(_) and left != right
    own = if is_at_header and right == dragged.section { Section.loose } else { dragged.section }
    options = [own, :loose, right].filter_map(section => {
      var tabs = copy others
      tabs.insert(at, Tab { ..dragged, section })
      if not is_legal(tabs) or (section is :pinned) != (dragged.section is :pinned) { return none }
      if is_hidden(strip, section) { return none }
      x = left_edge(strip, metrics, tabs, at)
      some(Place { tabs, at, x })
    })

    if options.first() is some(first) { found.push(first) }
    if is_at_header and options.last() is some(last) and last.tabs[at].section == right {
      found.push(last)
    }
  }

  found
}

test "a dragged tab lands in the nearest allowed place, however far it's pulled" (seed: u32) {
  var rng = random.new(seed)
  metrics = Metrics { ..sizes, gap: rng.below(4), header_width: [0, 1, 4, 15][rng.below(4)] }

  // These rows fit in the strip, so they never scroll.
  strip =
    random_strip(edit rng, Recipe { widths: [600], metrics, max_tabs: 7, percent_collapsed: 33 })
  for placed in strip.layout().tabs {
    from = strip.tabs().find(placed.tab) else panic("the tab is open")
    all = places(strip, metrics, from)
    own = all.find_where(place => place.tabs == strip.tabs()) else panic("it may stay where it is")
    for wanted in -9..strip.layout().content_width + 9 {
      distance = wanted - placed.rect.x

      // Of two positions that are equally near, the right one wins. If it has a place on each side
      // of a header, the side of it that the tab is pulled to decides.
      x = all.map(place => place.x).min_by(other => ((other - wanted).abs(), -other))
        else panic("there's its own place")
      there = all.filter(place => place.x == x)
      nearest = there[if wanted < x { 0 } else { there.size - 1 }]
      expected = if 2 * distance.abs() < placed.rect.width { all[own] } else { nearest }

      var dragging = copy strip
      pull(edit dragging, placed.tab.id, distance)
      drawn = placed_tab(dragging.layout(), placed.tab.id)
      expect drawn.rect.x == wanted.clamp(all[0].x, all[all.size - 1].x)
      dragging.drop()
      expect dragging.tabs() == expected.tabs
    }
  }
}
