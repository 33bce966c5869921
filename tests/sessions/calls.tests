// Picks a session's next call at random, and makes it.

import random
import tabstrip { Cause, Coordinate, Focus, GroupId, Point, Rect, Section, Strip, TabId }
import ../helpers { group, tab }
import ./gestures { GestureModel }

pub const most = 0x7fff_ffff

pub type Call =
  | open(TabId, Focus)
  | preview(TabId)
  | mark_edited(TabId)
  | activate(TabId)
  | close(TabId, Cause)
  | set_section(TabId, Section)
  | move(TabId, Int)
  | move_group(GroupId, Int)
  | set_collapsed(GroupId, Bool, Cause)
  | start_drag(TabId, Point)
  | pointer_moved(Point)
  | pointer_left
  | drop
  | cancel_drag
  | scroll_by(Coordinate)
  | resize(Int)

pub fn coordinate(x: Int) -> Coordinate { x.clamp(-most - 1, most) }

fn point_on(edit rng: random.Rng, rect: Rect) -> Point {
  Point { x: coordinate(rect.x + rng.below(rect.width)), y: 0 }
}

// Returns a point that's close to the last one, or anywhere around the strip, or as far as can be.
fn any_point(edit rng: random.Rng, model: GestureModel) -> Point {
  reach = model.metrics.min_width
  x = match rng.below(10) {
    0..=4 => model.pointer_x + rng.below(2 * reach + 1) - reach
    5..=8 => rng.below(model.width + 60) - 30
    else => [-most - 1, most][rng.below(2)]
  }

  Point { x: coordinate(x), y: if rng.below(8) == 0 { 99 } else { 0 } }
}

pub fn pick(edit rng: random.Rng, strip: Strip, model: GestureModel) -> Call {
  target = rng.choice(strip.layout().tabs) else return :open(tab(rng.below(99)), :foreground)
  var id = target.tab.id
  if model.metrics.header_width > 0 {
    number = 1 + rng.below(4)
    if rng.below(4) == 0 { id = strip.tabs()[rng.below(strip.tabs().size)].id }
    match rng.below(16) {
      0 if not model.is_in_gesture() => return :set_section(id, group(number))
      1 => return :set_collapsed(GroupId { number }, rng.below(4) > 0, Cause.all[rng.below(2)])
      else => {}
    }
  }

  // An opener may be closed, or not given out yet. Links often come from the tab that's pressed.
  opener = [id, id, model.dragged else id, tab(rng.below(99))][rng.below(4)]
  match rng.below(29) {
    0 | 1 => :open(opener, :foreground)
    2..=7 => :open(opener, :background)
    8 => :preview(opener)
    9 => :mark_edited(id)
    10 => :activate(id)
    11..=13 => :close(id, :pointer)
    14 | 15 => :close(id, :command)
    16 => :set_section(id, [Section.pinned, :loose, group(1), group(2)][rng.below(4)])
    17 => :move(id, rng.below(strip.tabs().size))
    18 | 19 => :start_drag(id, point_on(edit rng, target.rect))
    20..=23 => :pointer_moved(any_point(edit rng, model))
    24 => :drop
    25 => if rng.below(2) == 0 { :cancel_drag } else { :pointer_left }
    26 => :scroll_by(rng.below(2 * model.width + 1) - model.width)
    27 => :move_group(GroupId { number: 1 + rng.below(3) }, rng.below(strip.tabs().size))
    else => :resize(min(rng.below(4 * model.metrics.max_width), most))
  }
}

pub fn make(edit strip: Strip, call: Call) {
  match call {
    :open(opener, focus) => _ = strip.open(opener, focus)
    :preview(opener) => _ = strip.preview(opener)
    :mark_edited(id) => strip.mark_edited(id)
    :activate(id) => strip.activate(id)
    :close(id, by) => strip.close(id, by)
    :set_section(id, section) => strip.set_section(id, section)
    :move(id, to) => strip.move(id, to)
    // model.tests says when these three fail.
    :move_group(id, to) => _ = strip.move_group(id, to) catch _ { return }
    :set_collapsed(id, true, by) => strip.collapse(id, by) catch _ {}
    :set_collapsed(id, false, by) => strip.expand(id, by) catch _ {}
    :start_drag(id, point) => strip.start_drag(id, point)
    :pointer_moved(point) => strip.pointer_moved(point)
    :pointer_left => strip.pointer_left()
    :drop => strip.drop()
    :cancel_drag => strip.cancel_drag()
    :scroll_by(distance) => strip.scroll_by(distance)
    :resize(width) => strip.resize(width)
  }
}
