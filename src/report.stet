// What the command prints about a run.
import unicode { Align }
import ./lending { Grant }
import ./pages { page_bytes }
import ./simulation { Guest, Policy, Simulation }

// The amounts of memory that a guest has at the end of a tick, in pages.
type Amount = used | estimate | target | resident | balloon | host_swap

// The events that a guest has had so far.
type Count =
  | touches
  | traps
  | guest_faults
  | guest_writes
  | host_faults
  | host_writes
  | swapped_twice

// What lending did for a guest in one tick.
type Loan = need | lent | borrowed | recalls

fn Amount.of(self, guest: Guest) -> Int {
  machine = guest.machine
  match self {
    :used => machine.used
    :estimate => machine.sampler.estimate
    :target => machine.target()
    :resident => machine.backing.resident
    :balloon => machine.kernel.balloon()
    :host_swap => machine.backing.swapped()
  }
}

fn Count.of(self, guest: Guest) -> Int {
  machine = guest.machine
  match self {
    :touches => machine.touches
    :traps => machine.sampler.traps
    :guest_faults => machine.guest_faults
    :guest_writes => machine.kernel.swap_outs
    :host_faults => machine.backing.faults
    :host_writes => machine.backing.swap_outs
    :swapped_twice => machine.swapped_twice
  }
}

fn Loan.of(self, guest: Guest, grant: Grant) -> Int {
  match self {
    :need => grant.need
    :lent => grant.lent()
    :borrowed => grant.borrowed()
    :recalls => Int(grant.is_recalled(guest.held()))
  }
}

// Only a run that lends reports its loans.
fn reported_loans(policy: Policy) -> [Loan] {
  if policy.lends { Loan.all } else { [] }
}

fn Count.total(self, run: Simulation) -> Int { run.guests.sum(guest => @of(guest)) }

// Runs the simulation to its end, and prints a row of CSV for each guest in each tick. A guest's
// name can't hold anything that would need quotes.
pub fn timeline<E>(edit run: Simulation, print: fn([u8]) fails E) {
  loans = reported_loans(run.policy)
  columns = Amount.all.map(amount => amount.name)
    + Count.all.map(count => count.name)
    + loans.map(loan => loan.name)
  print("tick,guest,{columns.join(",")}\n")
  var earlier = List.filled(run.guests.size, List.filled(Count.all.size, 0))
  while not run.is_finished() {
    tick = run.first_tick + run.ticks_done
    run.run_tick()
    for index, guest in run.guests {
      var row = "{tick},{guest.name}"
      for amount in Amount.all { row.add(",{amount.of(guest)}") }
      for count in Count.all {
        so_far = count.of(guest)
        row.add(",{so_far - replace(edit earlier[index][Int(count)], so_far)}")
      }

      for loan in loans { row.add(",{loan.of(guest, run.grants[index])}") }
      print("{row}\n")
    }
  }
}

// Runs the simulation to its end, and describes the whole run.
pub fn summary(edit run: Simulation) -> Text {
  loans = reported_loans(run.policy)
  var amount_sums = List.filled(run.guests.size, List.filled(Amount.all.size, 0))
  var loan_sums = List.filled(run.guests.size, List.filled(loans.size, 0))
  while not run.is_finished() {
    run.run_tick()
    for index, guest in run.guests {
      for amount in Amount.all { amount_sums[index][Int(amount)] += amount.of(guest) }
      for loan in loans {
        loan_sums[index][Int(loan)] += loan.of(guest, run.grants[index])
      }
    }
  }

  lending_section: Text = if loans.is_empty() {
    ""
  } else {
    "Lending, in MiB averaged over the ticks\n{lending_table(run, loan_sums)}\n"
  }

  """
    {overview(run)}

    Memory in MiB, averaged over the ticks
    {memory_table(run, amount_sums)}
    Paging, in pages
    {paging_table(run)}
    {lending_section}{costs(run)}

    """
}

fn overview(run: Simulation) -> Text {
  promised = mebibytes(run.guests.sum(guest => guest.machine.contract.memory))
  guests = run.guests.size.with_noun("guest", "guests")
  balloons = if run.policy.has_balloons { "on" } else { "off" }
  """
    A host of {mebibytes(run.host)} MiB, with {promised} MiB promised to {guests}
    {run.ticks_done.with_noun("tick", "ticks")}, idle tax {run.policy.tax}%, balloons {balloons}
    """
}

fn memory_table(run: Simulation, sums: [List<Int>]) -> Text {
  headings = ["memory", "minimum"] + Amount.all.map(amount => amount.name)
  guest_table(run, headings, (index, guest) => {
    contract = guest.machine.contract
    averages = sums[index].map(sum => mebibytes(sum, run.ticks_done))
    [mebibytes(contract.memory), mebibytes(contract.minimum)] + averages
  })
}

fn paging_table(run: Simulation) -> Text {
  guest_table(
    run,
    Count.all.map(count => count.name),
    (_, guest) => Count.all.map(count => count.of(guest).with_commas()),
    totals: Count.all.map(count => count.total(run).with_commas()),
  )
}

fn lending_table(run: Simulation, sums: [List<Int>]) -> Text {
  headings = ["headroom"] + Loan.all.map(loan => loan.name)
  guest_table(run, headings, (index, guest) => {
    [mebibytes(guest.headroom)] + Loan.all.map(loan => {
      sum = sums[index][Int(loan)]
      if loan is :recalls { sum.with_commas() } else { mebibytes(sum, run.ticks_done) }
    })
  })
}

// Lines up a row for each guest, with its name and then its `cells`, and one for any totals.
fn guest_table(
  run: Simulation,
  headings: [Str],
  cells: fn(Int, Guest) -> List<Text>,
  totals: [Text] = [],
) -> Text {
  var rows: List<List<Text>> = [labeled("guest", headings.map(name => name.replace("_", " ")))]
  for index, guest in run.guests { rows.push(labeled(guest.name, cells(index, guest))) }
  if not totals.is_empty() { rows.push(labeled("(all)", totals)) }
  unicode.format_table(rows, [Align.left] + headings.map(_ => Align.right))
}

fn labeled(label: Text, cells: [Text]) -> List<Text> { [label] + cells }

// A page that's swapped twice wastes the host's write and the read that undoes it.
fn costs(run: Simulation) -> Text {
  kinds: [Count; 4] = [:guest_faults, :guest_writes, :host_faults, :host_writes]
  transfers = kinds.sum(count => count.total(run))
  twice = Count.swapped_twice.total(run)
  traps = percent(Count.traps.total(run), Count.touches.total(run))
  """
    Pages read from or written to swap: {transfers.with_commas()}
    Pages needlessly swapped twice: {twice.with_commas()}, which wasted {percent(2 * twice, transfers)} of that traffic
    Touches that trapped for sampling: {traps}
    """
}

fn mebibytes(page_count: Int, ticks: Int = 1) -> Text {
  (F64(page_count) * F64(page_bytes) / F64(1 << 20) / F64(ticks)).to_fixed(1)
}

fn percent(part: Int, whole: Int) -> Text {
  share = if whole == 0 { 0.0 } else { F64(part) / F64(whole) }
  "{(100.0 * share).to_fixed(2)}%"
}
