// What a failure says when an app prints it.

import tabstrip { GroupId, Strip }
import ./helpers { group, headed, seven, strip_of, tab }

fn failure_of<E: Shown>(call: fn() fails E) -> Text {
  call() catch e { return "{e}" }
  panic("the call fails")
}

test "a failure says what's wrong" {
  eight = GroupId { number: 8 }
  var strip = strip_of(1, 600, headed), bare = Strip.new(600)
  strip.set_section(tab(1), group(7))
  expect failure_of(() => strip.activate(tab(9))) == "tab 9 isn't open"
  expect failure_of(() => strip.collapse(eight, :command)) == "there's no group 8"
  expect failure_of(() => strip.collapse(seven, :command))
    == "collapsing group 7 would hide every tab"
  expect failure_of(() => bare.collapse(eight, :command)) == "groups have no headers"
}
