import random

// Reads every line in full, with no remembered prefixes.
fn plain_parse(bytes: [u8]) -> Piece {
  var reader = Reader {}
  for line in (bytes.strip_suffix("\n") else bytes).split('\n') { reader.add_line(line) }
  reader.finish()
}

const names: List<Text> = [
  "a", "b7", "one-1-production", "one-2-production", "é", "a#",
  "a-name-that-nearly-fills-a-short-line",
]

fn random_number(edit rng: random.Rng, max_digits: Int) -> Text {
  List.filled_by(1 + rng.below(max_digits), _ => "{rng.below(10)}").join("")
}

fn random_touch(edit rng: random.Rng, tick_digits: Int) -> Text {
  space = if rng.chance(0.1) { " \t" } else { " " }
  ending = if rng.chance(0.2) { "\r\n" } else { "\n" }
  name = names[rng.below(names.size)]
  "{random_number(edit rng, tick_digits)} {name} touch{space}{random_number(edit rng, 20)}{ending}"
}

test "remembered prefixes don't change what a trace says" (seed: u64) {
  var rng = random.new(seed), text = ""
  tick_digits = each(1, 3, 20)
  for _ in 0..400 { text += random_touch(edit rng, tick_digits) }
  var bytes = text.into_bytes()
  damage = " \t\r\n\0#.K0/:x".bytes + [0x0b, 0x0c, 0xff]
  for _ in 0..each(0, 200) {
    bytes[rng.below(bytes.size)] = damage[rng.below(damage.size)]
  }

  expect parse(bytes) == plain_parse(bytes)
}

test "a line that only looks like a single touch is read in full" {
  line = each(
    "0 a touch 5..6",
    "0 a touch 5 6",
    "0 a touch5",
    "0 a touch #5",
    "0 a touch 8K",
    "0 a free 12345",
    "0..2 a touch 5",
    "+0 a touch 5",
    "guest a touch 5",
    "9223372036854775807 a touch 5",
  )

  text = "0 a touch 1\n{line}\n".repeat(12)
  expect parse(text) == plain_parse(text)
}

test "a guest's touches in a tick are one item, however they're interleaved" {
  read = parse("3 a touch 1234567890123456\n3 b touch 9\n".repeat(20))
  expect read.items.map(item => item.content) == [:touches(0, 3, 20), :touches(1, 3, 20)]
  expect read.guests[0].chunk.list() == List.filled(20, 1_234_567_890_123_456)
}
