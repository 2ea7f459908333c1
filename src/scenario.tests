const sample = """
  # Comments and blank lines are skipped.

  host 1G
  guest web memory=512M minimum=8K limit=64M shares=2000 headroom=2M balloon=1M speed=16  # pages
  guest db-1 memory=1T
  0..10 web touch 0..1M
  3 db-1 random 0..5 99
  4 web free 7
  """

test "it reads every part of the format" {
  scenario = parse(sample)
  expect scenario.host == 262_144 and scenario.guests.size == 2
  expect scenario.guests[0] == Guest {
    name: "web",
    contract: Contract { memory: 131_072, minimum: 2, limit: 16_384, shares: 2000 },
    driver: Driver { max_size: 256, pages_per_tick: 16 },
    headroom: 512,
    steps: [step(0, 10, :touch, 0, 256), step(4, 5, :free, 7, 8)],
  }

  expect scenario.guests[1] == Guest {
    name: "db-1",
    contract: Contract { memory: 1 << 28, minimum: 1, limit: 1 << 28, shares: 1000 },
    driver: Driver {},
    headroom: 1 << 23,
    steps: [step(3, 4, :random(99), 0, 5)],
  }
}

fn step(start: Int, end: Int, action: Action, from: Int, to: Int) -> Step {
  Step { ticks: Range { from: start, to: end }, action, pages: Range { from, to } }
}

fn headroom_of(settings: Str) -> Headroom {
  parse("host 9\nguest a {settings}\n0 a touch 0").guests[0].headroom
}

test "the default headroom is a 32nd of the memory, rounded up to a page" {
  expect [1, 32, 33, max_pages].map(memory => headroom_of("memory={memory}")) == [1, 1, 2, 1 << 27]
}

test "a headroom may exceed the guest's memory" {
  expect headroom_of("memory=8 headroom={max_pages}") == max_pages
}

fn limit_of(settings: Str) -> Pages {
  parse("host 9\nguest a {settings}\n0 a touch 0").guests[0].contract.limit
}

test "a limit may be as low as the minimum, and one above the memory is the same as none" {
  expect [3, 7, 8, 9, max_pages].map(limit => limit_of("memory=8 minimum=3 limit={limit}"))
    == [3, 7, 8, 8, 8]
  expect limit_of("memory=8") == 8
}

test "a limit doesn't change the default headroom" {
  expect headroom_of("memory=320 limit=32") == 10
}

fn refusal(text: Str) -> Invalid? {
  _ = parse(text) catch e { return e }
  none
}

test "minimums may fill the host, but not exceed it" {
  guests = "guest a memory=9 minimum=6\nguest b memory=9 minimum=4\n0 a touch 0"
  expect refusal("host 10\n{guests}") is none
  expect refusal("host 9\n{guests}")
    == invalid("the minimums add up to 10 pages, but the host has only 9")
}

type Total = Int where 1 <= it <= max_pages

test "a refusal gives any total of minimums in plain digits, with a noun that agrees" (
  drawn: Total,
) {
  total = each(1, 2, 11, 21, 1001, drawn)
  expect refusal("host 0\nguest a memory={total} minimum={total}\n0 a touch 0") is some(refused)
    and refused.message.contains(" {total} page")
    and refused.message.contains(" pages") == (total > 1)
}

test "a scenario needs a host, a guest and a workload" {
  expect refusal("guest a memory=1") == invalid("there's no `host` line")
  expect refusal("host 1") == invalid("there's no `guest` line")
  expect refusal("host 1\nguest a memory=1") == invalid("no guest has a workload")
}

test "a workload's pages may lie anywhere, but have to cover less than 16T" {
  start = "host 9\nguest a memory=9\n0 a touch 127T..128T\n"
  expect parse("{start}1 a touch 5").guests[0].steps.map(step => step.pages.from) == [1, 0]
  expect refusal("{start}1 a touch 0..15T")
    == invalid("the workload of `a` is too large: it has to cover less than 16T")
}

const bad_lines: List<(Text, Text)> = [
  ("host 5", "already a `host`"),
  ("host", "expected `host SIZE`"),
  ("hots 5", "or `TICKS NAME ACTION PAGES`"),
  ("guest a memory=1", "already a guest"),
  ("guest a,b memory=1", "a name can have only"),
  ("guest b", "needs `memory=SIZE`"),
  ("guest b memory", "expected NAME=VALUE"),
  ("guest b memory=1 color=red", "`color` isn't one of"),
  ("guest b memory=1 memory=1", "given twice"),
  ("guest b memory=0", "at least that much memory"),
  ("guest b memory=4 minimum=5", "at least that much memory"),
  ("guest b memory=4 minimum=0", "at least a page"),
  ("guest b memory=6K", "whole number of 4K pages"),
  ("guest b memory=1.5G", "expected a size"),
  ("guest b memory=-1", "expected a size"),
  ("guest b memory=16T", "too large"),
  ("guest b memory=9223372036854775807T", "too large"),
  ("guest b memory=9 minimum=5 limit=4", "`limit` can't be below its minimum"),
  ("guest b memory=9 limit=0", "`limit` can't be below its minimum"),
  ("guest b memory=9 limit=6K", "whole number of 4K pages"),
  ("guest b memory=9 limit=16T", "too large"),
  ("guest b memory=9 limit=5 limit=5", "given twice"),
  ("guest b memory=1 shares=0", "shares go from"),
  ("guest b memory=1 shares=1000001", "shares go from"),
  ("guest b memory=1 headroom=0", "`headroom` of at least a page"),
  ("guest b memory=1 headroom=0K", "`headroom` of at least a page"),
  ("guest b memory=1 headroom=6K", "whole number of 4K pages"),
  ("guest b memory=1 headroom=16T", "too large"),
  ("guest b memory=1 headroom=1 headroom=1", "given twice"),
  ("0 b touch 0", "no guest named `b`"),
  ("0 a poke 0", "expected `touch PAGES`"),
  ("0 a touch 0 5", "expected `touch PAGES`"),
  ("0 a random 0..5", "expected `touch PAGES`"),
  ("0 a random 0..5 many", "expected a whole number"),
  ("3..3 a touch 0", "is empty"),
  ("0 a touch 5..2", "is empty"),
  ("0 a touch 5..", "expected a size"),
  ("1K a touch 0", "expected a whole number"),
  ("9223372036854775807 a touch 0", "too large"),
]

test "a bad line is refused, with its number and the reason" {
  (line, reason) = bad_lines[each(0..bad_lines.size)]
  expect refusal("host 9\nguest a memory=9\n{line}") is some(refused)
    and refused.line == 3
    and refused.message.contains(reason)
}

test "a damaged scenario is read or refused, and never panics" (position: u16, new_byte: u8?) {
  var bytes = copy sample.bytes
  at = Int(position) % bytes.size
  if new_byte is some(byte) { bytes[at] = byte } else { bytes.truncate(at) }
  _ = refusal(bytes.utf8_lossy())
}
