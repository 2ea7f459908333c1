// Reads some of a scenario's lines, without knowing what came before them.
//
// Nearly every line of a trace is `TICK NAME touch PAGE`, and is the same as a recent one up to its
// page. So those prefixes are remembered, and such a line only needs its last number read.
import masks
import cpu/simd512
import ./scenario
import ./trace { Chunk }
import ./workload { Step }

// `guest` is a place in the piece's own list of guests.
pub type Content =
  | touches(guest: Size, tick: Int, count: Size)  // The next pages of the guest's chunk.
  | step(guest: Size, Step)
  | other(Text)  // A declaration, or a mistake.

// Touches that follow each other in a guest's tick are one item, at the line of the first.
pub data Item { line: Size, content: Content }

pub data Guest { name: Text, chunk: Chunk }

pub data Piece { line_count: Size, is_utf8: Bool, guests: List<Guest>, items: List<Item> }

pub simd fn parse(bytes: [u8]) -> Piece {
  simd512.enable()
  var reader = Reader {}, at = 0
  while at < bytes.size {
    if margin <= at <= bytes.size - max_short_line
        and reader.add_short_touch(bytes[at - margin..at + max_short_line]) is some(size) {
      at += size
    } else {
      end = at + bytes[at..].find_or_end('\n')
      reader.add_line(bytes[at..end])
      at = end + 1
    }
  }

  reader.finish()
}

// A short line is read all at once, and its number from the bytes before its end.
const max_short_line = 64
const max_short_digits = 16
const margin = max_short_digits
const min_prefix = "0 a touch ".size

// A hash table with linear probing. It's emptied when it's half full.
const prefix_slot_bits = 8
const prefix_slots = 1 << prefix_slot_bits

data Prefix { line: [u8; max_short_line], size: Size, guest: Size, tick: Int }

// A guest's single touches so far. Those from `run_start` on belong to the item `run`.
data Touches { pages: List<Int> = [], tick: Int? = none, run: Size = 0, run_start: Size = 0 }

data Reader {
  line_count: Size = 0,
  is_utf8: Bool = true,
  names: Map<Text, Size> = Map(),
  touches: List<Touches> = [],
  items: List<Item> = [],
  prefixes: List<Prefix> = [],
  slots: [u8; prefix_slots] = [0; prefix_slots],  // One more than a prefix's place, or 0.
}

// Adds the line that starts after the margin and returns its size, if it's a short single touch.
inline fn Reader.add_short_touch(edit self, bytes: [u8]) -> Size? {
  require bytes.size == margin + max_short_line

  var line = [u8(0); max_short_line]
  for k in 0..max_short_line { line[k] = bytes[margin + k] }
  newline = masks.first_set_bit(masks.bitmask_x64(k => line[k] == '\n'))
  if not min_prefix < newline < max_short_line { return none }
  end = newline - Int(bytes[margin + newline - 1] == '\r')
  size = (masks.bitmask_x64(k => line[k] -% '0' > 9) & first_bits(end)).bit_width()
  digits = end - size
  if size < min_prefix or not 1 <= digits <= max_short_digits { return none }

  // The tick is at the prefix's start, and the end of the name is just before " touch ".
  key = bytes.load_le64(margin) +% bytes.load_le64(margin + max(size - 15, 0)).rotate_left(29)
  var slot = Int((key *% 0x9e37_79b9_7f4a_7c15) >> (64 - prefix_slot_bits))
  loop {
    if @slots[slot] == 0 and not @learn_prefix(bytes[margin..], size, slot) { return none }
    prefix = @prefixes[@slots[slot] - 1]
    differences = masks.bitmask_x64(k => line[k] != prefix.line[k])
    if prefix.size == size and differences & first_bits(size) == 0 {
      @line_count += 1
      @add_touch(prefix.guest, prefix.tick, last_number(bytes[end..][..max_short_digits], digits))
      return newline + 1
    }

    slot = (slot + 1) % prefix_slots
  }
}

inline fn first_bits(count: Int) -> u64 { (u64(1) << count) - 1 }

// Returns false if the line isn't a touch, or there was no room for its prefix.
fn Reader.learn_prefix(edit self, line: [u8], size: Size, slot: Size) -> Bool {
  text = line[..size].utf8() else return false
  [ticks, name, "touch"] = text.words().list() else return false
  tick = ticks.parse_digits_max(10, Int.max_value() - 1) else return false
  if text.has('#') or not line[size - 1].is_space() { return false }
  if @prefixes.size == prefix_slots / 2 {
    @prefixes.clear()
    @slots.fill(0)
    return false
  }

  var prefix = Prefix { line: [0; max_short_line], size, guest: @guest_named(name), tick }
  prefix.line.copy_from(line)
  @prefixes.push(prefix)
  @slots[slot] = u8(@prefixes.size)
  true
}

// Reads the number that's in the last `digits` of the bytes.
inline fn last_number(bytes: [u8], digits: Int) -> Int {
  require bytes.size == max_short_digits, 1 <= digits <= max_short_digits

  high = eight_digits(bytes.load_le64(0) & digit_masks[max(digits - 8, 0)])
  high * 100_000_000 + eight_digits(bytes.load_le64(8) & digit_masks[min(digits, 8)])
}

// Mask n keeps the values of a word's last n digits.
const digit_masks: List<u64> =
  List.filled_by(9, n => (u64(0x0f0f_0f0f_0f0f_0f0f) <<% (32 - 4 * n)) <<% (32 - 4 * n))

// Each multiplication joins neighboring numbers into ones with twice as many digits.
inline fn eight_digits(digits: u64) -> Int {
  pairs = ((digits *% (1 + (10 << 8))) >> 8) & 0x00ff_00ff_00ff_00ff
  fours = ((pairs *% (1 + (100 << 16))) >> 16) & 0x0000_ffff_0000_ffff
  Int((fours *% (1 + (10_000 << 32))) >> 32)
}

fn Reader.add_line(edit self, bytes: [u8]) {
  @line_count += 1
  line = bytes.utf8() else {
    @is_utf8 = false
    return
  }

  (content, _) = line.cut('#')
  words = content.words().list()
  if words.is_empty() { return }
  step = (scenario.parse_step(words) catch _ { none }) else {
    @items.push(Item { line: @line_count, content: :other(content) })
    return
  }

  guest = @guest_named(words[1])
  if step.action is :touch and step.ticks.size() == 1 and step.pages.size() == 1 {
    @add_touch(guest, step.ticks.from, step.pages.from)
  } else {
    @end_run(guest)
    @items.push(Item { line: @line_count, content: :step(guest, step) })
  }
}

fn Reader.guest_named(edit self, name: Str) -> Size {
  guest = @names.get_or_insert(name, @touches.size)
  if guest == @touches.size { @touches.push(Touches {}) }
  guest
}

inline fn Reader.add_touch(edit self, guest: Size, tick: Int, page: Int) {
  if @touches[guest].tick != tick { @begin_run(guest, tick) }
  @touches[guest].pages.push(page)
}

fn Reader.begin_run(edit self, guest: Size, tick: Int) {
  @end_run(guest)
  edit touches = @touches[guest]
  (touches.tick, touches.run, touches.run_start) = (tick, @items.size, touches.pages.size)
  @items.push(Item { line: @line_count, content: :touches(guest, tick, 0) })
}

fn Reader.end_run(edit self, guest: Size) {
  edit touches = @touches[guest]
  tick = touches.tick.take() else return
  @items[touches.run].content = :touches(guest, tick, touches.pages.size - touches.run_start)
}

fn Reader.finish(take self) -> Piece {
  for guest in 0..@touches.size { @end_run(guest) }
  guests = @names.map((name, guest) => Guest { name, chunk: Chunk.of(@touches[guest].pages) })
  Piece { line_count: @line_count, is_utf8: @is_utf8, guests, items: take @items }
}
