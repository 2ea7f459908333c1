import system { FakeDisk }
import ./range { Range }
import ./workload { Step }

with Fs, Disk, FileInfo, FileControl = FakeDisk.new()

const sample = """
  \u{feff}host 9 # é

  guest a memory=9\r
  0 a touch 5
  0 a touch 70000 # LONG
  guest b memory=4
  0..2 b touch 1..3
  1 a touch 5
  """.replace("LONG", "x".repeat(3 * overlap))

// What a scenario says, however it was cut into pieces.
fn outcome(read: fn() -> Scenario fails scenario.Invalid | io.Error) -> Text {
  plan = read() catch e {
    return match e {
      scenario.Invalid(invalid) => invalid.explanation()
      io.Error(_) => "unreadable"
    }
  }

  "{plan.host} {plan.guests.map(guest => (guest.name, single_steps(guest)))}"
}

// A cut splits a run of touches in two, so this splits them all.
fn single_steps(guest: scenario.Guest) -> List<Step> {
  guest.steps.flat_map(step => {
    :replay(excerpt) = step.action else return [step]
    guest.chunks[excerpt.chunk].list()[excerpt.start..][..excerpt.size].map(page => {
      Step { ticks: step.ticks, action: :touch, pages: Range { from: page, to: page + 1 } }
    })
  })
}

test "a file or a stream says the same, wherever it's cut" {
  endings: List<List<u8>> = [
    [],
    copy "\n".bytes,
    copy "\n\n1 c touch 5\nhost\n".bytes,
    copy "\n\u{feff}\n".bytes,
    "\nhost\n#".bytes + [0xff],
  ]
  bytes = sample.bytes + endings[each(0..endings.size)]
  io.save("in", bytes)
  expected = outcome(() => scenario.parse(bytes))
  for size in [
    1,
    2,
    3,
    7,
    12,
    13,
    14,
    15,
    50,
    overlap,
    bytes.size - 1,
    bytes.size,
    bytes.size + 1,
  ] {
    expect outcome(() => read_scenario("in", size)) == expected
    expect outcome(() => read_stream(io.reader("in"), size).finish()) == expected
  }
}

test "the sample is a valid scenario" { expect scenario.parse(sample).guests.size == 2 }

test "bytes that aren't UTF-8 are reported before an earlier mistake" {
  io.save("in", "hots 1\n\n\n#".bytes + [0xff])
  expect outcome(() => read_scenario("in", 4)) == "the scenario isn't UTF-8 text"
}
