// balloon [OPTIONS] [SCENARIO]
//
// Exits with 1 if the scenario is invalid, with 2 for a wrong option or input that can't be read,
// and with 3 if output was lost.
import cli
import cores
import io
import system
import ./input
import ./report
import ./sampler { SampleSize }
import ./scenario
import ./simulation { Policy, Simulation }
import ./targets { Tax }

// Guests with this many pages, which is 64 GiB, have tables of over 50 MB.
const min_memory_for_huge_pages = 1 << 24

// Replays virtual machines that were promised more memory than their host has, and reports what
// balancing them costs. Reads standard input if no scenario is named.
data Options {
  file: cli.File?,
  tax: Tax = 75,              // the tax on idle memory
  samples: SampleSize = 100,  // pages to sample in each guest in each tick
  seed: u64 = 1,              // seeds the workloads, the samples and the host's swapping
  no_balloons: Bool,          // reclaim only by host swapping
  lend: Bool,                 // lend the memory that a guest doesn't hold to the others
  timeline: Bool,             // print every tick as CSV, in place of the summary
}

Options is cli.Cli { file as "SCENARIO", tax as "--tax PERCENT" }

fn Options.policy(self) -> Policy {
  Policy { tax: @tax, samples: @samples, seed: @seed, has_balloons: not @no_balloons, lends: @lend }
}

fn report_error(exit_code: u8, message: Str) -> u8 {
  io.report(exit_code, "balloon: {system.unquoted_line(message)}")
}

fn main() -> u8 {
  options = cli.read<Options>("balloon") catch e { return cli.report(e) }
  plan = input.read_scenario(options.file?.path()) catch e {
    return match e {
      scenario.Invalid(invalid) => report_error(1, invalid.explanation())
      io.Error(unreadable) => report_error(2, "{unreadable}")
    }
  }

  if plan.guests.sum(guest => guest.contract.memory) >= min_memory_for_huge_pages {
    cores.use_huge_pages()
  }

  var run = Simulation.new(plan, options.policy())
  io.with_stdout(print => {
    if options.timeline {
      report.timeline(edit run, print)
    } else {
      print(report.summary(edit run))
    }
  }) catch e {
    return report_error(3, "the output is incomplete: {e}")
  }

  0
}
