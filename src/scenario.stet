// Reads a scenario: the host, its guests and their workloads. README.md has the format.
import ./lending { Headroom }
import ./machine { Driver }
import ./packing
import ./pages { Pages, max_pages, page_bytes }
import ./piece { Piece }
import ./range { Range }
import ./targets { Contract, Shares }
import ./trace { Chunk }
import ./workload { Action, Excerpt, Step }

const default_shares = 1000

pub data Guest {
  name: Text,
  contract: Contract,
  driver: Driver,
  headroom: Headroom,
  steps: List<Step> = [],
  chunks: List<Chunk> = [],
}

spec fn Guest.begins_step_at(self, tick: Int) -> Bool {
  @steps.any(step => step.ticks.from == tick)
}

pub type Scenario {
  pub readonly host: Pages,
  pub readonly guests: List<Guest>,
  pub readonly first_tick: Int,  // The lowest that any line names, which is where the run starts.
}
  // The host can keep all of its guarantees at once.
  claim @guests.sum(guest => guest.contract.minimum) <= @host

  // A step's ticks are counted from the start of the run, which has none before the first step.
  claim @guests.any(guest => guest.begins_step_at(0))

pub fn Scenario.into_guests(take self) -> List<Guest> { take @guests }

// `line` is none if the fault is in the scenario as a whole.
pub data Invalid { line: Int? = none, message: Text }

pub fn Invalid.explanation(self) -> Text {
  if @line is some(number) { "line {number}: {@message}" } else { @message }
}

fn invalid(message: Text) -> Invalid { Invalid { message } }

// What the lines so far have said.
pub type Draft {
  host: Pages? = none,
  guests: Map<Text, Guest> = Map(),
  line_count: Int = 0,
  is_utf8: Bool = true,
  mistake: Invalid? = none,  // The first one. It isn't reported if any later line isn't UTF-8.
}

pub fn Draft.new() -> Draft { Draft {} }

pub fn parse(bytes: [u8]) -> Scenario {
  var draft = Draft.new()
  draft.add(piece.parse(without_byte_order_mark(bytes)))
  draft.finish()
}

pub fn without_byte_order_mark(bytes: [u8]) -> [u8] { bytes.strip_prefix("\u{feff}") else bytes }

// The pieces have to be added in order.
pub fn Draft.add(edit self, take next: Piece) {
  @is_utf8 = @is_utf8 and next.is_utf8
  if @mistake is not none { return }
  var replayed = List.filled(next.guests.size, 0)
  for item in next.items {
    @add_item(item.content, next.guests, edit replayed) catch e {
      @mistake = Invalid { ..e, line: @line_count + item.line }
      return
    }
  }

  for named in take next.guests {
    if named.chunk.size > 0 and edit @guests.get(named.name) is some(guest) {
      guest.chunks.push(take named.chunk)
    }
  }

  @line_count += next.line_count
}

// `replayed` says how much of each guest's chunk has gone into steps.
fn Draft.add_item(edit self, content: piece.Content, named: [piece.Guest], edit replayed: [Int]) {
  match content {
    :touches(index, tick, count) => {
      edit guest = @guests.get(named[index].name) else fail undeclared(named[index].name)
      excerpt = Excerpt { chunk: guest.chunks.size, start: replayed[index], size: count }
      chunk = named[index].chunk
      guest.steps.push(Step {
        ticks: Range { from: tick, to: tick + 1 },
        action: :replay(excerpt),
        pages: Range { from: chunk.lowest, to: chunk.highest() + 1 },
      })

      replayed[index] += count
    }
    :step(index, step) => {
      edit guest = @guests.get(named[index].name) else fail undeclared(named[index].name)
      guest.steps.push(step)
    }
    :other(line) => @add_line(line.words().list())
  }
}

fn undeclared(name: Str) -> Invalid { invalid("no guest named `{name}` is declared above") }

// The order of these steps decides which refusal a scenario with several mistakes gets.
pub fn Draft.finish(take self) -> Scenario {
  var (host, guests) = @into_host_and_guests()
  pack_pages(edit guests)
  first_tick = renumber_ticks(edit guests)
  check_minimums(guests, host)
  Scenario { host, guests, first_tick }
}

// Refuses a draft that has a bad line, or lacks one that every scenario needs.
fn Draft.into_host_and_guests(take self) -> (Pages, List<Guest>) {
  if not @is_utf8 { fail invalid("the scenario isn't UTF-8 text") }
  if @mistake is some(mistake) { fail mistake }
  host = @host else fail invalid("there's no `host` line")
  var guests = List<Guest>()
  for _, guest in take @guests { guests.push(guest) }
  if guests.is_empty() { fail invalid("there's no `guest` line") }
  if guests.all(guest => guest.steps.is_empty()) { fail invalid("no guest has a workload") }
  (host, guests)
}

fn pack_pages(edit guests: [Guest]) {
  guests.parallel_each((_, edit guest) => {
    packing.pack(edit guest.steps, edit guest.chunks) catch _ {
      fail invalid("the workload of `{guest.name}` is too large: it has to cover less than 16T")
    }
  })
}

fn check_minimums(guests: [Guest], host: Pages) {
  claim succeeds == (guests.sum(guest => guest.contract.minimum) <= host)

  guaranteed = guests.sum(guest => guest.contract.minimum)
  if guaranteed > host {
    noun = if guaranteed == 1 { "page" } else { "pages" }
    fail invalid("the minimums add up to {guaranteed} {noun}, but the host has only {host}")
  }
}

// Counts every step's ticks from the lowest one, and returns the number that it had.
fn renumber_ticks(edit guests: [Guest]) -> Int {
  claim guests.any(guest => guest.begins_step_at(0))

  first_tick = lowest_tick(guests)
  spec earliest = guests.find_where(guest => guest.begins_step_at(first_tick)) else 0
  for index, edit guest in guests {
    invariant guests[earliest].begins_step_at(if earliest < index { 0 } else { first_tick })

    guest.count_ticks_from(first_tick)
  }

  first_tick
}

fn lowest_tick(guests: [Guest]) -> Int {
  claim guests.any(guest => guest.begins_step_at(result))
  claim guests.all(guest => guest.steps.all(step => step.ticks.from >= result))

  guests.filter_map(guest => guest.steps.min_by(step => step.ticks.from)?.ticks.from).min()
    else panic("a scenario with no workload has been refused")
}

// Renumbers the steps' ticks, so that `first_tick` becomes 0.
fn Guest.count_ticks_from(edit self, first_tick: Int) {
  proved require @steps.all(step => step.ticks.from >= first_tick)
  claim @steps.size == old @steps.size
  claim every at, given in old @steps {
    first_tick + @steps[at].ticks.from == given.ticks.from
      and first_tick + @steps[at].ticks.to == given.ticks.to
  }

  for edit step in @steps {
    step.ticks = Range { from: step.ticks.from - first_tick, to: step.ticks.to - first_tick }
  }
}

fn Draft.add_line(edit self, words: [Str]) {
  match words {
    [] => {}
    ["host", size] => {
      if @host is not none { fail invalid("there's already a `host` line") }
      @host = parse_size(size)
    }
    ["host", ..] => fail invalid("expected `host SIZE`")
    ["guest", name, ..] => {
      if @guests.has(name) { fail invalid("there's already a guest named `{name}`") }
      @guests[name] = parse_guest(name, words[2..])
    }
    [ticks, name, _, _, ..] if ticks[0].is_digit() => {
      edit guest = @guests.get(name) else fail undeclared(name)
      if parse_step(words) is some(step) { guest.steps.push(step) }
    }
    else =>
      fail invalid("expected `host SIZE`, `guest NAME memory=SIZE` or `TICKS NAME ACTION PAGES`")
  }
}

// Returns none if the words aren't meant as a step.
pub fn parse_step(words: [Str]) -> Step? {
  [ticks, _, _, pages, ..] = words else return none
  if not ticks[0].is_digit() { return none }
  Step {
    ticks: parse_range(ticks, parse_number),
    action: parse_action(words[2..]),
    pages: parse_range(pages, parse_pages),
  }
}

type Setting = memory | minimum | limit | shares | balloon | speed | headroom

fn parse_guest(name: Str, words: [Str]) -> Guest {
  if not name.bytes.all(byte => byte.is_letter() or byte.is_digit() or byte is '-' | '_' | '.') {
    fail invalid("a name can have only ASCII letters, digits, `-`, `_` and `.`")
  }

  var given = Map<Setting, Str>()
  for word in words {
    (key, some(value)) = word.cut('=') else fail invalid("expected NAME=VALUE, but got `{word}`")
    setting = Setting.from_name(key) else fail invalid(
      "`{key}` isn't one of memory, minimum, limit, shares, balloon, speed and headroom"
    )

    if given.has(setting) { fail invalid("`{key}` is given twice") }
    given[setting] = value
  }

  memory = parse_size(given.get(:memory) else fail invalid("a guest needs `memory=SIZE`"))
  minimum = size_or(given.get(:minimum), 1)
  if not 1 <= minimum <= memory {
    fail invalid("a guest needs a minimum of at least a page, and at least that much memory")
  }

  limit = min(size_or(given.get(:limit), memory), memory)
  if limit < minimum { fail invalid("a guest's `limit` can't be below its minimum") }

  shares = if given.get(:shares) is some(word) { parse_shares(word) } else { default_shares }
  driver = Driver {
    max_size: size_or(given.get(:balloon), max_pages),
    pages_per_tick: size_or(given.get(:speed), max_pages),
  }

  headroom = Headroom.of(size_or(given.get(:headroom), lending.default_headroom(memory)))
    else fail invalid("a guest needs a `headroom` of at least a page")

  Guest { name, contract: Contract { memory, minimum, limit, shares }, driver, headroom }
}

fn parse_action(words: [Str]) -> Action {
  match words {
    ["touch", _] => :touch
    ["random", _, count] => :random(parse_number(count))
    ["free", _] => :free
    else => fail invalid("expected `touch PAGES`, `random PAGES COUNT` or `free PAGES`")
  }
}

// Reads `FROM..TO`, or a single tick or page.
fn parse_range(word: Str, parse_end: fn(Str) -> Int fails Invalid) -> Range {
  (first, last) = word.cut_text("..")
  from = parse_end(first)
  to = if last is some(end) {
    parse_end(end)
  } else {
    from.checked_add(1) else fail invalid("`{word}` is too large")
  }

  if to <= from { fail invalid("the range `{word}` is empty") }
  Range { from, to }
}

table Unit | suffix: Str | bytes: Int {
  kibibyte | "K"         | 1 << 10
  mebibyte | "M"         | 1 << 20
  gibibyte | "G"         | 1 << 30
  tebibyte | "T"         | 1 << 40
}

// Reads a number of pages, or of bytes if it has a unit, and returns pages.
fn parse_pages(word: Str) -> Int {
  unit = Unit.all.first_where(unit => word.ends_with(unit.suffix))
  number = word.trim_suffix(unit?.suffix else "").parse_digits(10)
    else fail invalid("expected a size such as 512M, or a number of pages, but got `{word}`")

  bytes = i128(number) * (unit?.bytes else page_bytes)
  if bytes % page_bytes != 0 { fail invalid("`{word}` isn't a whole number of 4K pages") }
  Int.of(bytes / page_bytes) else fail invalid("`{word}` is too large")
}

fn parse_size(word: Str) -> Pages {
  Pages.of(parse_pages(word)) else fail invalid("`{word}` is too large: sizes are below 16T")
}

fn size_or(word: Str?, default: Pages) -> Pages {
  if word is some(size) { parse_size(size) } else { default }
}

fn parse_shares(word: Str) -> Shares {
  Shares.of(parse_number(word)) else fail invalid("shares go from 1 to 1000000")
}

fn parse_number(word: Str) -> Int {
  word.parse_digits(10) else fail invalid("expected a whole number below 2^63, but got `{word}`")
}
