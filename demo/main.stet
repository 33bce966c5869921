// A tab strip in a terminal, where a pixel is one character. The user is played by a script.

import tabstrip { GroupId, Metrics, PlacedTab, Point, Strip, TabId }

const columns = 64

const cells = Metrics {
  height: 1,
  pinned_width: 5,
  min_width: 9,
  max_width: 16,
  gap: 0,
  close_size: 1,
  close_inset: 1,
  slack: 0,
}

// The strip only knows ids, so the app keeps whatever else a tab has.
type App { strip: Strip, titles: Map<TabId, Text> = Map(), pointer: Point? = none }

fn App.open(edit self, title: Str, opener: TabId? = none) -> TabId {
  id = @strip.open(opener, focus: if opener is none { :foreground } else { :background })
  @titles[id] = title
  id
}

fn App.preview(edit self, title: Str) -> TabId {
  previewed = @strip.preview()
  if previewed.replaced is some(replaced) { _ = @titles.swap_remove(replaced) }
  @titles[previewed.id] = title
  previewed.id
}

fn App.point_at(edit self, x: Int) {
  point = Point { x, y: 0 }
  @pointer = point
  @strip.pointer_moved(point)
}

fn App.leave(edit self) {
  @pointer = none
  @strip.pointer_left()
}

fn App.press(edit self) {
  point = @pointer else return
  hit = @strip.layout().hit(point) else return
  match hit {
    :tab(id) => @strip.start_drag(id, point)
    :close_button(id) => {
      @strip.close(id, by: :pointer)
      _ = @titles.swap_remove(id)
    }
    :header(_) => {}
  }
}

fn App.picture_of(self, placed: PlacedTab) -> Text {
  tab = placed.tab
  active = if @strip.active() == tab.id { "*" } else { "" }
  preview = if tab.is_preview { "~" } else { "" }
  button = if placed.close_button is none { "" } else { "x" }
  room = placed.rect.width - 2 - button.size
  label = "{active}{preview}{@titles[tab.id]}"
  inside = label.first_bytes(room).pad_end(room)
  if tab.section is :grouped(_) { "<{inside}{button}>" } else { "[{inside}{button}]" }
}

fn App.show(self, caption: Str) {
  var line = List.filled(columns, u8(' '))
  layout = @strip.layout()
  for placed in layout.tabs.sorted_by(one => layout.dragged == one.tab.id) {
    for offset, byte in @picture_of(placed).bytes {
      if 0 <= placed.rect.x + offset < columns { line[placed.rect.x + offset] = byte }
    }
  }

  Console.print("\n{caption}\n|{line.utf8_lossy()}|")
  if @pointer is some(point) { Console.print("{" ".repeat(point.x + 1)}^") }
}

fn main() {
  Console.print("* is the active tab, ~ a preview, < > a group, and ^ the pointer.")
  var app = App { strip: Strip.new(columns, cells) }
  news = app.open("news")
  _ = app.open("maps")
  app.strip.set_section(app.open("fm"), :pinned)
  app.strip.activate(news)
  for title in ["rain", "vote", "golf"] { _ = app.open(title, opener: news) }
  app.show("A tab is pinned, and three links open beside the news.")

  app.point_at(36)
  app.show("The pointer goes to a close button, and clicks three times without moving.")
  for caption in ["The next tab slides in.", "And the next.", "At the end, the row slides over."] {
    app.press()
    app.show(caption)
  }

  app.leave()
  app.show("The pointer leaves, and the widths can change.")

  _ = app.preview("a.txt")
  edited = app.preview("b.txt")
  app.show("A preview of b.txt has replaced one of a.txt.")
  app.strip.mark_edited(edited)
  _ = app.preview("c.txt")
  app.show("Once it's edited, it stays.")

  for id in [news, edited] { app.strip.set_section(id, :grouped(GroupId { number: 1 })) }
  app.point_at(52)
  app.press()
  app.point_at(26)
  app.show("Two tabs are grouped, and c.txt is dragged between them.")
  app.strip.drop()
  app.show("It's dropped, and joins the group.")
}
