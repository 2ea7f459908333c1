const usual = Policy { tax: 75, samples: 100, seed: 1, has_balloons: true }

fn finished(text: Str, policy: Policy = usual) -> Simulation {
  var simulation = Simulation.new(scenario.parse(text), policy)
  while not simulation.is_finished() { simulation.run_tick() }
  simulation
}

fn Simulation.targets(self) -> List<Pages> { @guests.map(guest => guest.machine.target()) }

const idle_and_busy = """
  host 1500
  guest idle memory=1000
  guest busy memory=1000
  0 idle touch 0..1000
  0..40 busy touch 0..1000
  """

test "the tax moves memory from an idle guest to a busy one" {
  untaxed = finished(idle_and_busy, Policy { ..usual, tax: 0 })
  taxed = finished(idle_and_busy)
  expect untaxed.targets() == [750, 750] and taxed.targets() == [500, 1000]
  expect taxed.guests[1].machine.guest_faults * 4 < untaxed.guests[1].machine.guest_faults
}

test "a guest that wakes up gets its share back" {
  expect finished("{idle_and_busy}\n30..40 idle touch 0..1000").targets() == [750, 750]
}

test "even the highest tax doesn't keep a guest that wakes up starved" {
  text = "{idle_and_busy}\n38..40 idle touch 0..1000"
  expect finished(text, Policy { ..usual, tax: 99 }).targets() == [750, 750]
}

test "only a run without balloons swaps pages twice" {
  text = "host 600\nguest a memory=1000\n0..10 a random 0..1200 5000"
  with_balloon = finished(text).guests[0].machine
  without = finished(text, Policy { ..usual, has_balloons: false }).guests[0].machine
  expect (with_balloon.backing.swap_outs, with_balloon.swapped_twice) == (0, 0)
  expect without.swapped_twice > 1000
}

test "a workload touches the same pages under every policy" {
  text = "host 600\nguest a memory=1000\n0..10 a random 0..1200 1000"
  other = Policy { ..usual, tax: 0, samples: 7, has_balloons: false }
  expect finished(text).guests[0].machine.used == finished(text, other).guests[0].machine.used
}

type Few = Int where 0 <= it <= 12
data SmallGuest { minimum: Few, extra: Few, shares: Few, balloon: Few, speed: Few, busy_ticks: Few }
type SmallGuests = List<SmallGuest> where 1 <= it.size <= 4

fn SmallGuest.lines(self, name: Str) -> Text {
  contract = "memory={1 + @minimum + @extra} minimum={1 + @minimum} shares={1 + @shares}"
  """
    guest {name} {contract} balloon={@balloon} speed={@speed}
    0..{1 + @busy_ticks} {name} random 0..30 40
    {@busy_ticks} {name} free 0..10
    14..18 {name} touch 0..{1 + @extra}
    """
}

test "the guests fit in the host, and keep their minimums" (
  guests: SmallGuests,
  spare: Few,
  tax: Tax,
) {
  host = guests.sum(guest => 1 + guest.minimum) + spare
  var text = "host {host}"
  for index, guest in guests { text += "\n{guest.lines("g{index}")}" }
  var simulation = Simulation.new(scenario.parse(text), Policy { ..usual, tax, samples: 5 })
  while not simulation.is_finished() {
    simulation.run_tick()
    expect simulation.targets().sum() <= host
    expect simulation.guests.sum(guest => guest.machine.backing.resident) <= host
    for index, guest in simulation.guests {
      machine = guest.machine
      minimum = 1 + guests[index].minimum
      expect machine.target() >= minimum and machine.kernel.usable >= minimum
      expect machine.backing.resident >= minimum or machine.backing.swapped() == 0
    }
  }

  expect simulation.ticks_done == 18
}
