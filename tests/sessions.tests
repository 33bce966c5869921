// Long random sessions that use every call, with odd metrics. After each call, what's drawn has to
// make sense.

import random
import tabstrip { Focus, Layout, Metrics, Point, Rect, Section, Strip }
import ./helpers { group, plain }

const tiny = Metrics {
  height: 1,
  pinned_width: 9,
  min_width: 1,
  max_width: 7,
  gap: 3,
  close_size: 1,
  close_inset: 0,
  slack: 0,
}

type Session { strip: Strip, width: Int, metrics: Metrics, rng: random.Rng }

fn Session.point(edit self) -> Point {
  Point { x: @rng.below(@width + 60) - 30, y: if @rng.below(5) == 0 { 99 } else { 0 } }
}

fn Session.step(edit self) {
  before = @strip.layout()
  target = @rng.choice(before.tabs) else {
    _ = @strip.open()
    return
  }

  id = target.tab.id
  match @rng.below(20) {
    0..=4 => _ = @strip.open(id, Focus.all[@rng.below(2)])
    5 => _ = @strip.preview(id)
    6 => @strip.mark_edited(id)
    7 => @strip.activate(id)
    8 | 9 => {
      @strip.close(id, :pointer)
      expect @strip.is_in_spree() or before.tabs.size == 1
    }
    10 => @strip.close(id, :command)
    11 => @strip.set_section(id, [Section.pinned, :loose, group(1), group(2)][@rng.below(4)])
    12 => @strip.move(id, @rng.below(before.tabs.size))
    13 => @strip.start_drag(id, Point { x: target.rect.x, y: 0 })
    14 | 15 => {
      point = @point()
      @strip.pointer_moved(point)
    }
    16 => {
      // What the user saw is what they get.
      @strip.drop()
      expect @strip.tabs().map(one => (one.id, one.section))
        == before.tabs.map(placed => (placed.tab.id, placed.tab.section))
    }
    17 => if @rng.below(2) == 0 { @strip.cancel_drag() } else { @strip.pointer_left() }
    18 => @strip.scroll_by(@rng.below(2 * @width + 1) - @width)
    else => {
      @width = @rng.below(4 * @metrics.max_width)
      @strip.resize(@width)
    }
  }

  after = @strip.layout()
  expect after.active == @strip.active() and after.tabs.size == @strip.tabs().size
  standing = after.tabs.filter(placed => after.dragged != placed.tab.id)
  expect are_apart(standing.map(placed => placed.rect), @metrics.gap)
  if not @strip.is_in_spree() and after.dragged is none { @check_at_rest(before, after) }
}

fn Session.check_at_rest(self, before: Layout, after: Layout) {
  expect 0 <= after.scroll <= max(after.content_width - @width, 0)
  for placed in after.tabs {
    rect = placed.rect
    if placed.tab.section is :pinned {
      expect rect.width == @metrics.pinned_width
    } else {
      expect @metrics.min_width <= rect.width <= @metrics.max_width
      expect after.content_width <= @width or rect.width == @metrics.min_width
    }

    if after.active == placed.tab.id and after.active != before.active {
      expect rect.x >= 0 and rect.x + min(rect.width, @width) <= @width
    }
  }
}

fn are_apart(rects: [Rect], gap: Int) -> Bool {
  every i in 1..rects.size { rects[i - 1].x + rects[i - 1].width + gap <= rects[i].x }
}

test "whatever happens, the layout makes sense and every tab can be scrolled to" (seed: u32) {
  metrics = [Metrics {}, plain, tiny][Int(seed % 3)]
  width = 2 * metrics.max_width
  var session = Session { strip: Strip.new(width, metrics), width, metrics, rng: random.new(seed) }
  for _ in 0..200 { session.step() }

  edit strip = session.strip
  strip.cancel_drag()
  strip.pointer_left()
  for at in 0..strip.tabs().size {
    strip.scroll_by(strip.layout().tabs[at].rect.x)
    rect = strip.layout().tabs[at].rect
    expect rect.x >= 0 and rect.x + min(rect.width, session.width) <= session.width
  }
}
