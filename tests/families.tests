// Related tabs are together for as long as the user doesn't rearrange them. Unlike the model, this
// says nothing about how a place is found.

import random
import tabstrip { Strip, TabId }

// Every tab that there has been, with the tab that opened it.
type Openers = Map<TabId, TabId?>

fn is_in_family(openers: Openers, id: TabId, head: TabId) -> Bool {
  id == head or (openers[id] is some(opener) and is_in_family(openers, opener, head))
}

// Returns the indexes of a tab and its descendants, apart from any that are pinned.
fn places(strip: Strip, openers: Openers, head: TabId) -> List<Int> {
  var found = List<Int>()
  for at, one in strip.tabs() {
    if one.section is not :pinned and is_in_family(openers, one.id, head) { found.push(at) }
  }

  found
}

test "a link opens after its opener's descendants, and no family is split" (seed: u32) {
  var rng = random.new(seed), strip = Strip.new(600), openers = Openers()
  for _ in 0..40 {
    picked = rng.choice(strip.tabs()) else {
      openers[strip.open()] = none
      continue
    }

    match rng.below(11) {
      0 => openers[strip.open()] = none
      // To pin any other tab would take it away from its relatives.
      1 | 2 => if picked.opener is none { strip.set_section(picked.id, :pinned) }
      3 | 4 => strip.close(picked.id, :command)
      // This opener may have closed.
      5 => openers[strip.open(picked.opener)] = picked.opener
      6 => if strip.tabs().first_where(one => one.is_preview) is some(last) {
        // A link that's followed within a preview leaves it where it was in its family.
        (id, opener) = (last.id, last.opener)
        openers[strip.preview(opener: id).id] = opener
      } else {
        openers[strip.preview(opener: picked.id).id] = picked.id
      }
      else => {
        link = strip.open(opener: picked.id)
        openers[link] = picked.id
        expect places(strip, openers, picked.id).last().map(at => strip.tabs()[at].id) == link
      }
    }

    for head in strip.tabs() {
      family = places(strip, openers, head.id)
      expect every i in 1..family.size { family[i] == family[i - 1] + 1 }
    }
  }
}
