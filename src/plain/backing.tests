// Returns a guest of `memory` frames that has touched them all.
fn filled(memory: Pages, minimum: Pages) -> Backing {
  var backing = Backing.new(memory, minimum, random.new(1))
  backing.set_target(memory)
  for number in 0..memory { backing.touch(Frame(number)) }
  backing
}

fn Backing.resident_set(self) -> Set<Frame> { Set.of(@lineup.frames[..@resident]) }
fn Backing.swapped_set(self) -> Set<Frame> { Set.of(@lineup.frames[@resident..@backed]) }

test "a lower target swaps frames from all over the guest" {
  var backing = filled(1000, 1)
  backing.set_target(600)
  expect (backing.resident, backing.swap_outs, backing.faults) == (600, 400, 0)
  expect 160 < backing.swapped_set().count(frame => frame < 500) < 240
}

test "a frame that's discarded at the minimum is made up for from swap" {
  var backing = filled(10, 4)
  backing.set_target(4)
  backing.discard(backing.lineup.frames[0])
  expect (backing.resident, backing.swapped(), backing.faults) == (4, 5, 1)
}

type FewFrames = Int where 0 <= it < 6
type Target = Int where 2 <= it <= 6
type Step = touch(FewFrames) | touch_up_to(FewFrames) | discard(FewFrames) | set_target(Target)

// Checks one touch against the sets of frames before and after it.
fn Backing.checked_touch(edit self, frame: Frame) {
  before = copy self
  @touch(frame)
  written = @swapped_set().difference(before.swapped_set())
  needs_room = not before.resident_set().has(frame) and before.resident == before.target
  expect written.size == Int(needs_room) and @swap_outs == before.swap_outs + written.size
  expect @faults == before.faults + Int(before.swapped_set().has(frame))
  expect @resident_set() == before.resident_set().union(Set.of([frame])).difference(written)
  expect @swapped_set() == before.swapped_set().union(written).difference(Set.of([frame]))
}

test "no frame is lost, and every read and write is counted" (steps: List<Step>, seed: u8) {
  var backing = Backing.new(6, 2, random.new(seed)), stored = Set<Frame>()
  for step in steps {
    before = copy backing
    match step {
      :touch(number) => {
        backing.checked_touch(Frame(number))
        stored.add(Frame(number))
      }
      :touch_up_to(last) => for number in 0..=last {
        backing.checked_touch(Frame(number))
        stored.add(Frame(number))
      }
      :discard(number) => {
        backing.discard(Frame(number))
        _ = stored.swap_remove(Frame(number))
        read = backing.resident_set().difference(before.resident_set())
        expect backing.faults == before.faults + read.size
        expect before.swapped_set().has_all(backing.swapped_set())
        expect read.is_empty() or backing.resident == 2
      }
      :set_target(target) => {
        backing.set_target(target)
        expect backing.swapped_set().has_all(before.swapped_set())
        expect backing.faults == before.faults
      }
    }

    expect backing.resident_set().union(backing.swapped_set()) == stored
  }
}
