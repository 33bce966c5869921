// A slow, plain version of the rules about order, which shares no code with the package. It finds a
// place for a tab by trying every one.

import random
import tabstrip { Cause, Focus, GroupError, GroupId, Metrics, Section, Strip, Tab, TabId }
import ./helpers { group, tab }

type Model {
  tabs: List<Tab> = [],
  active: TabId? = none,
  collapsed: List<Section> = [],
  // Every tab that there has been, with its opener. If that had closed, a sibling's entry is used.
  parents: Map<TabId, TabId?> = Map(),
}

pub fn is_legal(tabs: [Tab]) -> Bool {
  var runs = tabs.map(one => one.section)
  runs.dedup()
  runs.all(run => run is :loose or runs.count(other => other == run) == 1)
    and (runs.find(:pinned) else 0) == 0
}

fn Model.at(self, id: TabId?) -> Int? { @tabs.find_where(one => id == one.id) }

fn Model.legal_slots(self, new: Tab) -> List<Int> {
  List.filled_by(@tabs.size + 1, slot => slot).filter(slot => is_legal(inserted(@tabs, slot, new)))
}

fn inserted(tabs: [Tab], slot: Int, new: Tab) -> List<Tab> {
  var longer = copy tabs
  longer.insert(slot, new)
  longer
}

fn Model.nearest_slot(self, new: Tab, wanted: Int) -> Int {
  @legal_slots(new).min_by(slot => ((slot - wanted).abs(), -slot)) else panic("no slot is legal")
}

fn Model.descends(self, id: TabId, ancestor: TabId) -> Bool {
  parent = @parents[id] else return false
  parent == ancestor or @descends(parent, ancestor)
}

fn Model.new_tab(edit self, opener: TabId?, is_preview: Bool) -> Tab {
  id = tab(@parents.size + 1)
  sibling = @tabs.first_where(one => opener == one.opener)
  @parents[id] = if @at(opener) is none and sibling is some(other) {
    @parents[other.id]
  } else {
    @at(opener).map(at => @tabs[at].id)
  }

  Tab { id, opener, section: :loose, is_preview }
}

fn Model.open(edit self, opener: TabId?, focus: Focus, is_preview: Bool) {
  var new = @new_tab(opener, is_preview), slot = @tabs.size
  last_sibling = @tabs.find_last_where(one => opener is not none and one.opener == opener)
  if (@at(opener) else last_sibling) is some(at) {
    relative = @tabs[at]
    if relative.section is :grouped(_) { new.section = relative.section }
    link = @tabs.find_where(one => one.section is not :pinned and @descends(one.id, relative.id))
    first = @nearest_slot(new, (if relative.section is :pinned { link else at } else { at }) + 1)
    slot = @legal_slots(new).last_where(end => {
      end >= first and @tabs[first..end].all(one => @descends(one.id, relative.id))
    }) else panic("the first slot will do")
  }

  @tabs.insert(slot, new)
  if focus is :foreground or @tabs.size == 1 { @active = new.id }
}

fn Model.preview(edit self, opener: TabId?) {
  at = @tabs.find_where(one => one.is_preview) else return @open(opener, :foreground, true)
  last = @tabs[at]
  new = @new_tab(if opener == last.id { last.opener } else { opener }, true)
  @tabs[at] = Tab { ..new, section: last.section }
  @active = new.id
}

fn Model.close(edit self, at: Int) {
  closed = @tabs.remove(at)
  if @active != closed.id { return }
  candidates = (copy @tabs[at..]) + @tabs[..at].reversed()
  @active = candidates.min_by(one => {
    if closed.opener is not none and one.opener == closed.opener { return (0, @is_hidden(one)) }
    (if closed.opener == one.id { 1 } else { 2 }, @is_hidden(one))
  })?.id
}

fn Model.is_hidden(self, one: Tab) -> Bool { @collapsed.has(one.section) }

// Returns why the call fails, if it does.
fn Model.set_collapsed(edit self, id: GroupId, is_collapsed: Bool) -> GroupError? {
  section = Section.grouped(id)
  if not @tabs.any(one => one.section == section) { return :no_such_group(id) }
  if not is_collapsed {
    @collapsed.retain(other => other != section)
    return none
  }

  if @at(@active) is some(at) and @tabs[at].section == section {
    candidates = (copy @tabs[at..]) + @tabs[..at].reversed()
    heir = candidates.first_where(one => one.section != section and not @is_hidden(one))
      else return :hides_every_tab(id)
    @active = heir.id
  }

  for edit one in @tabs {
    if one.section == section { one.is_preview = false }
  }

  @collapsed.push_unique(section)
  none
}

// After any call, a group is only collapsed if it has tabs, and none of them is active.
fn Model.expand_as_needed(edit self) {
  @collapsed = @collapsed.filter(section => {
    members = @tabs.filter(one => one.section == section)
    not members.is_empty() and members.all(one => @active != one.id)
  })
}

fn set_collapsed(edit strip: Strip, id: GroupId, is_collapsed: Bool, by: Cause) -> GroupError? {
  (if is_collapsed { strip.collapse(id, by) } else { strip.expand(id, by) }) catch e { return e }
  none
}

fn Model.set_section(edit self, at: Int, section: Section) {
  moved = Tab { ..@tabs.remove(at), section, is_preview: false }
  @tabs.insert(@nearest_slot(moved, at), moved)
}

fn Model.move(edit self, at: Int, to: Int) {
  moved = Tab { ..@tabs.remove(at), is_preview: false }

  // Of the options that are equally near, the tab's own section is best, and then being loose.
  var options = List<(Int, Tab)>()
  for section in [moved.section, :loose, @tabs.get(to)?.section else :loose] {
    if (section is :pinned) != (moved.section is :pinned) { continue }
    for slot in @legal_slots(Tab { ..moved, section }) {
      options.push((slot, Tab { ..moved, section }))
    }
  }

  (slot, best) = options.min_by(option => (option.0 - to).abs()) else panic("no slot is legal")
  @tabs.insert(slot, best)
}

// Returns the index of the group's first tab, or none if there's no such group.
fn Model.move_group(edit self, id: GroupId, to: Int) -> Int? {
  members =
    @tabs.filter(one => one.section == :grouped(id)).map(one => Tab { ..one, is_preview: false })
  first = try members.first()
  @tabs.retain(one => one.section != :grouped(id))
  slot = @nearest_slot(first, to)
  for i, one in members { @tabs.insert(slot + i, one) }
  slot
}

fn move_group(edit strip: Strip, id: GroupId, to: Int) -> Int? {
  some(strip.move_group(id, to)) catch :no_such_group(_) { none }
}

// Each kind of step, and how often it's picked in a strip without headers and in one with them.
table Step           | weight: Int | weight_with_headers: Int {
  open               | 4           | 4
  preview            | 1           | 1
  mark_edited        | 1           | 1
  close_by_pointer   | 1           | 1
  activate_and_close | 1           | 2
  set_section        | 2           | 2
  join_group         | 0           | 2
  move               | 2           | 2
  move_group         | 1           | 1
  collapse           | 0           | 3
  expand             | 0           | 1
}

// Returns the steps to pick from, with each repeated by its weight.
fn weighted_steps(has_headers: Bool) -> List<Step> {
  Step.all.flat_map(
    step => List.filled(if has_headers { step.weight_with_headers } else { step.weight }, step)
  )
}

test "a strip agrees with the model" (seed: u32) {
  (header_width, count) = each((0, 65), (48, 126))
  steps = weighted_steps(has_headers: header_width > 0)
  var rng = random.new(seed), strip = Strip.new(600, Metrics { header_width }), model = Model {}
  for _ in 0..count {
    // An opener may be open, closed or not given out yet.
    number = rng.below(model.parents.size + 3)
    opener = if number == 0 { none } else { some(tab(number)) }
    known = if number <= model.parents.size { opener } else { none }
    step = if model.tabs.is_empty() { Step.open } else { steps[rng.below(steps.size)] }
    at = if model.tabs.is_empty() { 0 } else { rng.below(model.tabs.size) }
    match step {
      :open => {
        focus = Focus.all[rng.below(2)]
        _ = strip.open(opener, focus)
        model.open(known, focus, false)
      }
      :preview => {
        expect strip.preview(opener).replaced == model.tabs.first_where(one => one.is_preview)?.id
        model.preview(known)
      }
      :mark_edited => {
        strip.mark_edited(model.tabs[at].id)
        model.tabs[at].is_preview = false
      }
      :close_by_pointer => {
        strip.close(model.tabs[at].id, :pointer)
        model.close(at)
      }
      :activate_and_close => {
        strip.activate(model.tabs[at].id)
        strip.close(model.tabs[at].id, :command)
        model.active = model.tabs[at].id
        model.expand_as_needed()
        model.close(at)
      }
      :set_section => {
        section = [Section.pinned, :loose, group(1), group(2)][rng.below(4)]
        strip.set_section(model.tabs[at].id, section)
        model.set_section(at, section)
      }
      :move_group => {
        (id, to) = (GroupId { number: 1 + rng.below(3) }, rng.below(model.tabs.size + 2) - 1)
        expect move_group(edit strip, id, to) == model.move_group(id, to)
      }
      :join_group => {
        section = group(1 + rng.below(3))
        strip.set_section(model.tabs[at].id, section)
        model.set_section(at, section)
      }
      :collapse | :expand => {
        (id, is_collapsed) = (GroupId { number: 1 + rng.below(3) }, step is :collapse)
        expect set_collapsed(edit strip, id, is_collapsed, Cause.all[rng.below(2)])
          == model.set_collapsed(id, is_collapsed)
      }
      :move => {
        to = rng.below(model.tabs.size + 2) - 1
        strip.move(model.tabs[at].id, to)
        model.move(at, to)
      }
    }

    model.expand_as_needed()
    expect strip.tabs() == model.tabs
    expect strip.active() == model.active
    expect strip.layout().tabs.map(placed => placed.tab)
      == model.tabs.filter(one => not model.is_hidden(one))
    for named in 1..=3 {
      expect strip.is_collapsed(GroupId { number: named }) == model.collapsed.has(group(named))
    }
  }
}
