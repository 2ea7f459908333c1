// All that a report or a target can depend on, from the fast machine and from the plain one.
import ./machine { Machine }
import ./plain/machine as plain

pub fn figures(machine: Machine) -> List<Int> {
  [
    machine.touches,
    machine.guest_faults,
    machine.swapped_twice,
    machine.kernel.in_use,
    machine.kernel.usable,
    machine.kernel.swap_outs,
    machine.backing.resident,
    machine.backing.backed,
    machine.backing.faults,
    machine.backing.swap_outs,
    machine.sampler.estimate,
    machine.sampler.credit,
    machine.sampler.traps,
  ]
}

pub fn plain_figures(machine: plain.Machine) -> List<Int> {
  [
    machine.touches,
    machine.kernel.faults,
    machine.swapped_twice,
    machine.kernel.in_use,
    machine.kernel.usable,
    machine.kernel.swap_outs,
    machine.backing.resident,
    machine.backing.backed,
    machine.backing.faults,
    machine.backing.swap_outs,
    machine.sampler.estimate,
    machine.sampler.credit,
    machine.sampler.traps,
  ]
}
