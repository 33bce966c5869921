import ./helpers { spans, strip_of, tab }

// In these tests, twenty tabs of 50 pixels are in a strip of 600.

test "the strip scrolls just far enough to show the active tab" {
  var strip = strip_of(20)
  expect strip.layout().scroll == 400 and spans(strip)[19] == (550, 50)
  strip.activate(tab(10))
  expect strip.layout().scroll == 400
  strip.activate(tab(3))
  expect strip.layout().scroll == 100
  strip.move(tab(3), 15)
  expect strip.layout().scroll == 200
  strip.resize(300)
  expect strip.layout().scroll == 500
}

test "scrolling stops at the ends" {
  var strip = strip_of(20)
  strip.scroll_by(-1000)
  expect strip.layout().scroll == 0
  strip.scroll_by(1000)
  expect strip.layout().scroll == 400
  strip.resize(2000)
  expect strip.layout().scroll == 0
}

test "a user who has scrolled away isn't pulled back until the active tab changes" {
  var strip = strip_of(20)
  strip.scroll_by(-300)
  _ = strip.open(focus: :background)
  strip.close(tab(19), :command)
  strip.resize(550)
  expect strip.layout().scroll == 100
  strip.close(tab(20), :command)
  expect strip.layout().scroll == 400
}

test "a background tab doesn't push the active one out of view" {
  var strip = strip_of(20)
  _ = strip.open(opener: tab(15), focus: :background)
  expect spans(strip)[20] == (550, 50)
}

test "a tab that's wider than the strip shows its start" {
  expect spans(strip_of(3, width: each(0, 30)))[2] == (0, 50)
}
