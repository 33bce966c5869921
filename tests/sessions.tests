// Long random sessions that use every call, with odd metrics. After each call, what's drawn has to
// make sense, and has to follow from what was drawn before. The pieces are in sessions/.

import random
import tabstrip { Metrics, Strip }
import ./helpers { plain }
import ./sessions/calls { coordinate, make, most, pick }
import ./sessions/checks { Step }
import ./sessions/gestures { GestureModel }
import ./sessions/parts { standing }

const tiny = Metrics {
  height: 1,
  pinned_width: 9,
  min_width: 1,
  max_width: 7,
  gap: 3,
  close_size: 1,
  close_inset: 0,
  slack: 0,
}

// Several of these tabs are in view at once, and the row is longer than a coordinate can be.
const large = Metrics { pinned_width: 1 << 27, min_width: 1 << 28, max_width: most, slack: most }

const largest = Metrics {
  height: most,
  pinned_width: most,
  min_width: most,
  max_width: most,
  gap: most,
  close_size: most - 1,
  close_inset: 1,
  slack: most,
}

test "whatever happens, the layout makes sense and every tab can be scrolled to" (seed: u32) {
  bare = each(Metrics {}, plain, tiny, large, largest)
  metrics = Metrics { ..bare, header_width: each(0, bare.min_width / 2 + 1, bare.max_width) }
  width = min(2 * metrics.max_width, most)
  var strip = Strip.new(width, metrics), model = GestureModel { width, metrics }
  var rng = random.new(seed)
  for _ in 0..200 {
    (earlier, was_in_gesture) = (strip, model.is_in_gesture())
    call = pick(edit rng, strip, model)
    make(edit strip, call)
    model.follow(call, earlier, strip)
    Step { call, earlier, strip, model, was_in_gesture }.check()
  }

  strip.cancel_drag()
  strip.pointer_left()
  for at in 0..standing(strip.layout()).size {
    // One call may not be able to go the whole way.
    for _ in 0..=4 * strip.tabs().size {
      x = standing(strip.layout())[at].rect.x
      strip.scroll_by(coordinate(x))
      if coordinate(x) == x { break }
    }

    rect = standing(strip.layout())[at].rect
    expect rect.x >= 0 and rect.x + min(rect.width, model.width) <= model.width
  }
}
