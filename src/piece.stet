// Reads some of a scenario's lines, without knowing what came before them.
import ./scenario
import ./trace { Chunk }
import ./workload { Step }

// `guest` is a place in the piece's own list of guests.
pub type Content =
  | touches(guest: Size, tick: Int, count: Size)  // The next pages of the guest's chunk.
  | step(guest: Size, Step)
  | other(Text)  // A declaration, or a mistake.

// Touches that follow each other in a guest's tick are one item, at the line of the first.
pub data Item { line: Size, content: Content }

pub data Guest { name: Text, chunk: Chunk }

pub data Piece { line_count: Size, is_utf8: Bool, guests: List<Guest>, items: List<Item> }

pub fn parse(bytes: [u8]) -> Piece {
  var reader = Reader {}, at = 0
  while at < bytes.size {
    end = at + bytes[at..].find_or_end('\n')
    reader.add_line(bytes[at..end])
    at = end + 1
  }

  reader.finish()
}

// A guest's single touches so far. Those from `run_start` on belong to the item `run`.
data Touches { pages: List<Int> = [], tick: Int? = none, run: Size = 0, run_start: Size = 0 }

data Reader {
  line_count: Size = 0,
  is_utf8: Bool = true,
  names: Map<Text, Size> = Map(),
  touches: List<Touches> = [],
  items: List<Item> = [],
}

fn Reader.add_line(edit self, bytes: [u8]) {
  @line_count += 1
  line = bytes.utf8() else {
    @is_utf8 = false
    return
  }

  (content, _) = line.cut('#')
  words = content.words().list()
  if words.is_empty() { return }
  step = (scenario.parse_step(words) catch _ { none }) else {
    @items.push(Item { line: @line_count, content: :other(content) })
    return
  }

  guest = @guest_named(words[1])
  if step.action is :touch and step.ticks.size() == 1 and step.pages.size() == 1 {
    @add_touch(guest, step.ticks.from, step.pages.from)
  } else {
    @end_run(guest)
    @items.push(Item { line: @line_count, content: :step(guest, step) })
  }
}

fn Reader.guest_named(edit self, name: Str) -> Size {
  guest = @names.get_or_insert(name, @touches.size)
  if guest == @touches.size { @touches.push(Touches {}) }
  guest
}

inline fn Reader.add_touch(edit self, guest: Size, tick: Int, page: Int) {
  if @touches[guest].tick != tick { @begin_run(guest, tick) }
  @touches[guest].pages.push(page)
}

fn Reader.begin_run(edit self, guest: Size, tick: Int) {
  @end_run(guest)
  edit touches = @touches[guest]
  (touches.tick, touches.run, touches.run_start) = (tick, @items.size, touches.pages.size)
  @items.push(Item { line: @line_count, content: :touches(guest, tick, 0) })
}

fn Reader.end_run(edit self, guest: Size) {
  edit touches = @touches[guest]
  tick = touches.tick.take() else return
  @items[touches.run].content = :touches(guest, tick, touches.pages.size - touches.run_start)
}

fn Reader.finish(take self) -> Piece {
  for guest in 0..@touches.size { @end_run(guest) }
  guests = @names.map((name, guest) => Guest { name, chunk: Chunk.of(@touches[guest].pages) })
  Piece { line_count: @line_count, is_utf8: @is_utf8, guests, items: take @items }
}
