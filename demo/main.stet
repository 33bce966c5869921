// A tab strip in a terminal, where a pixel is one character. The user is played by a script.

import tabstrip { GroupId, Metrics, PlacedHeader, PlacedTab, Point, Strip, TabId }

const columns = 64

const cells = Metrics {
  height: 1,
  pinned_width: 5,
  min_width: 9,
  max_width: 16,
  gap: 0,
  close_size: 1,
  close_inset: 1,
  slack: 0,
  header_width: 6,
}

// The strip only knows ids, so the app keeps whatever else a tab or a group has.
type App {
  strip: Strip,
  titles: Map<TabId, Text> = Map(),
  names: Map<GroupId, Text> = Map(),
  pointer: Point? = none,
}

fn App.open(edit self, title: Str, opener: TabId? = none) -> TabId {
  id = @strip.open(opener, focus: if opener is none { :foreground } else { :background })
  @titles[id] = title
  id
}

fn App.preview(edit self, title: Str) -> TabId {
  previewed = @strip.preview()
  if previewed.replaced is some(replaced) { _ = @titles.swap_remove(replaced) }
  @titles[previewed.id] = title
  previewed.id
}

fn App.point_at(edit self, x: Int) {
  point = Point { x, y: 0 }
  @pointer = point
  @strip.pointer_moved(point)
}

fn App.leave(edit self) {
  @pointer = none
  @strip.pointer_left()
}

fn App.press(edit self) {
  point = @pointer else return
  hit = @strip.layout().hit(point) else return
  match hit {
    :tab(id) => @strip.start_drag(id, point)
    :close_button(id) => {
      @strip.close(id, by: :pointer)
      _ = @titles.swap_remove(id)
    }
    :header(group) if @strip.is_collapsed(group) => @strip.expand(group, by: :pointer)
    // If every tab is in the group, the click does nothing.
    :header(group) => @strip.collapse(group, by: :pointer) catch :hides_every_tab(_) {}
  }
}

fn App.picture_of(self, placed: PlacedTab) -> Text {
  tab = placed.tab
  active = if @strip.active() == tab.id { "*" } else { "" }
  preview = if tab.is_preview { "~" } else { "" }
  button = if placed.close_button is none { "" } else { "x" }
  room = placed.rect.width - 2 - button.size
  label = "{active}{preview}{@titles[tab.id]}"
  inside = label.first_bytes(room).pad_end(room)
  if tab.section is :grouped(_) { "<{inside}{button}>" } else { "[{inside}{button}]" }
}

fn App.picture_of_header(self, header: PlacedHeader) -> Text {
  room = header.rect.width - 1
  sign = if header.is_collapsed { "+" } else { "-" }
  sign + @names[header.group].first_bytes(room).pad_end(room)
}

fn App.show(self, caption: Str) {
  // Each picture has its left edge, and whether it's being dragged, which puts it on top.
  var pictures = List<(Bool, Int, Text)>(), line = List.filled(columns, u8(' '))
  layout = @strip.layout()
  for header in layout.headers {
    pictures.push(
      (layout.dragged_header == header.group, header.rect.x, @picture_of_header(header))
    )
  }

  for placed in layout.tabs {
    pictures.push((layout.dragged == placed.tab.id, placed.rect.x, @picture_of(placed)))
  }

  for (_, x, picture) in pictures.sorted_by(one => one.0) {
    for offset, byte in picture.bytes {
      if 0 <= x + offset < columns { line[x + offset] = byte }
    }
  }

  Console.print("\n{caption}\n|{line.utf8_lossy()}|")
  if @pointer is some(point) { Console.print("{" ".repeat(point.x + 1)}^") }
}

fn main() {
  Console.print("* is the active tab, ~ a preview, < > a group, and ^ the pointer.")
  Console.print("A group's header starts with -, or with + if it's collapsed.")
  var app = App { strip: Strip.new(columns, cells) }
  news = app.open("news")
  _ = app.open("maps")
  app.strip.set_section(app.open("fm"), :pinned)
  app.strip.activate(news)
  for title in ["rain", "vote", "golf"] { _ = app.open(title, opener: news) }
  app.show("A tab is pinned, and three links open beside the news.")

  app.point_at(36)
  app.show("The pointer goes to a close button, and clicks three times without moving.")
  for caption in ["The next tab slides in.", "And the next.", "At the end, the row slides over."] {
    app.press()
    app.show(caption)
  }

  app.leave()
  app.show("The pointer leaves, and the widths can change.")

  _ = app.preview("a.txt")
  edited = app.preview("b.txt")
  app.show("A preview of b.txt has replaced one of a.txt.")
  app.strip.mark_edited(edited)
  _ = app.preview("c.txt")
  app.show("Once it's edited, it stays.")

  work = GroupId { number: 1 }
  app.names[work] = "work"
  for id in [news, edited] { app.strip.set_section(id, :grouped(work)) }
  app.point_at(52)
  app.press()
  app.point_at(28)
  app.show("Two tabs are grouped, and c.txt is dragged between them.")
  app.strip.drop()
  app.show("It's dropped, and joins the group.")

  app.point_at(7)
  app.press()
  app.show("A click on the header collapses the group, and the widths hold.")
  app.press()
  app.show("So a second click expands it.")
  app.press()
  app.leave()
  app.show("After a third, the pointer leaves, and the tab that's shown can grow.")
}
