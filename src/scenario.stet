// Reads a scenario: the host, its guests and their workloads. README.md has the format.
import ./machine { Driver }
import ./packing
import ./pages { Pages, max_pages, page_bytes }
import ./targets { Contract, Shares }
import ./workload { Action, Span, Step }

const default_shares = 1000

pub data Guest { name: Text, contract: Contract, driver: Driver, steps: List<Step> = [] }

pub type Scenario { pub readonly host: Pages, pub readonly guests: List<Guest> }
  // The host can keep all of its guarantees at once.
  claim @guests.sum(guest => guest.contract.minimum) <= @host

// `line` is none if the fault is in the scenario as a whole.
pub data Invalid { line: Int? = none, message: Text }

pub fn Invalid.explanation(self) -> Text {
  if @line is some(number) { "line {number}: {@message}" } else { @message }
}

fn invalid(message: Text) -> Invalid { Invalid { message } }

// What the lines so far have said.
data Draft { host: Pages? = none, guests: Map<Text, Guest> = Map() }

pub fn parse(text: Str) -> Scenario {
  var draft = Draft {}
  for index, line in text.lines() {
    (content, _) = line.cut('#')
    draft.add_line(content.words().list()) catch e { fail Invalid { ..e, line: index + 1 } }
  }

  host = draft.host else fail invalid("there's no `host` line")
  var guests = draft.guests.values()
  if guests.is_empty() { fail invalid("there's no `guest` line") }
  if guests.all(guest => guest.steps.is_empty()) { fail invalid("no guest has a workload") }
  for edit guest in guests {
    packing.pack(edit guest.steps) catch _ {
      fail invalid("the workload of `{guest.name}` is too large: it has to cover less than 16T")
    }
  }

  guaranteed = guests.sum(guest => guest.contract.minimum)
  if guaranteed > host {
    fail invalid("the minimums add up to {guaranteed} pages, but the host has only {host}")
  }

  Scenario { host, guests }
}

fn Draft.add_line(edit self, words: [Str]) {
  match words {
    [] => {}
    ["host", size] => {
      if @host is not none { fail invalid("there's already a `host` line") }
      @host = parse_size(size)
    }
    ["host", ..] => fail invalid("expected `host SIZE`")
    ["guest", name, ..] => {
      if @guests.has(name) { fail invalid("there's already a guest named `{name}`") }
      @guests[name] = parse_guest(name, words[2..])
    }
    [ticks, name, _, pages, ..] if ticks[0].is_digit() => {
      edit guest = @guests.get(name) else fail invalid("no guest named `{name}` is declared above")
      guest.steps.push(Step {
        ticks: parse_span(ticks, parse_number),
        action: parse_action(words[2..]),
        pages: parse_span(pages, parse_pages),
      })
    }
    else =>
      fail invalid("expected `host SIZE`, `guest NAME memory=SIZE` or `TICKS NAME ACTION PAGES`")
  }
}

type Setting = memory | minimum | shares | balloon | speed

fn parse_guest(name: Str, words: [Str]) -> Guest {
  if not name.bytes.all(byte => byte.is_letter() or byte.is_digit() or byte is '-' | '_' | '.') {
    fail invalid("a name can have only ASCII letters, digits, `-`, `_` and `.`")
  }

  var given = Map<Setting, Str>()
  for word in words {
    (key, some(value)) = word.cut('=') else fail invalid("expected NAME=VALUE, but got `{word}`")
    setting = Setting.from_name(key)
      else fail invalid("`{key}` isn't one of memory, minimum, shares, balloon and speed")

    if given.has(setting) { fail invalid("`{key}` is given twice") }
    given[setting] = value
  }

  memory = parse_size(given.get(:memory) else fail invalid("a guest needs `memory=SIZE`"))
  minimum = size_or(given.get(:minimum), 1)
  if not 1 <= minimum <= memory {
    fail invalid("a guest needs a minimum of at least a page, and at least that much memory")
  }

  shares = if given.get(:shares) is some(word) { parse_shares(word) } else { default_shares }
  driver = Driver {
    max_size: size_or(given.get(:balloon), max_pages),
    pages_per_tick: size_or(given.get(:speed), max_pages),
  }

  Guest { name, contract: Contract { memory, minimum, shares }, driver }
}

fn parse_action(words: [Str]) -> Action {
  match words {
    ["touch", _] => :touch
    ["random", _, count] => :random(parse_number(count))
    ["free", _] => :free
    else => fail invalid("expected `touch PAGES`, `random PAGES COUNT` or `free PAGES`")
  }
}

// Reads `FROM..TO`, or a single tick or page.
fn parse_span(word: Str, parse_end: fn(Str) -> Int fails Invalid) -> Span {
  (first, last) = word.cut_text("..")
  from = parse_end(first)
  to = if last is some(end) {
    parse_end(end)
  } else {
    from.checked_add(1) else fail invalid("`{word}` is too large")
  }

  if to <= from { fail invalid("the range `{word}` is empty") }
  Span { from, to }
}

table Unit | suffix: Str | bytes: Int {
  kibibyte | "K"         | 1 << 10
  mebibyte | "M"         | 1 << 20
  gibibyte | "G"         | 1 << 30
  tebibyte | "T"         | 1 << 40
}

// Reads a number of pages, or of bytes if it has a unit, and returns pages.
fn parse_pages(word: Str) -> Int {
  unit = Unit.all.first_where(unit => word.ends_with(unit.suffix))
  number = word.trim_suffix(unit?.suffix else "").parse_digits(10)
    else fail invalid("expected a size such as 512M, or a number of pages, but got `{word}`")

  bytes = i128(number) * (unit?.bytes else page_bytes)
  if bytes % page_bytes != 0 { fail invalid("`{word}` isn't a whole number of 4K pages") }
  Int.of(bytes / page_bytes) else fail invalid("`{word}` is too large")
}

fn parse_size(word: Str) -> Pages {
  Pages.of(parse_pages(word)) else fail invalid("`{word}` is too large: sizes are below 16T")
}

fn size_or(word: Str?, default: Pages) -> Pages {
  if word is some(size) { parse_size(size) } else { default }
}

fn parse_shares(word: Str) -> Shares {
  Shares.of(parse_number(word)) else fail invalid("shares go from 1 to 1000000")
}

fn parse_number(word: Str) -> Int {
  word.parse_digits(10) else fail invalid("expected a whole number below 2^63, but got `{word}`")
}
