// A guest's frames, in an order that can be rearranged in constant time.
//
// The guest's kernel and the host each keep one, and divide it into runs, such as the frames in use
// followed by the free ones. Choosing a frame from a run, or moving it to the next, then needs no
// search and no allocation.
import ../pages { Frame, Pages }

pub type Lineup { pub readonly frames: List<Frame>, pub readonly positions: List<u32> }
  // Every frame is in the lineup exactly once, and `positions` says where.
  claim @frames.size == @positions.size
  claim every at, frame in @frames {
    Int(frame) < @positions.size and @positions[Int(frame)] == at
  }
  claim every number, at in @positions { at < @frames.size and Int(@frames[at]) == number }

pub fn Lineup.new(count: Pages) -> Lineup {
  claim result.frames.size == count
  claim every number, at in result.positions { at == number }

  Lineup {
    frames: List.filled_by(count, number => Frame(number)),
    positions: List.filled_by(count, at => u32(at)),
  }
}

pub spec fn Lineup.has(self, frame: Frame) -> Bool { Int(frame) < @positions.size }

pub spec fn Lineup.is_before(self, frame: Frame, end: Int) -> Bool {
  @has(frame) and @positions[Int(frame)] < end
}

pub fn Lineup.position_of(self, frame: Frame) -> Int { @positions[Int(frame)] }

// Moves a frame to a position. The frame that was there takes its place.
pub fn Lineup.move(edit self, frame: Frame, to: Int) {
  from = @positions[Int(frame)]
  displaced = @frames[to]
  @frames[from] = displaced
  @positions[Int(displaced)] = from
  @frames[to] = frame
  @positions[Int(frame)] = u32(to)
}

test "a frame changes places with the one that it displaces" {
  var lineup = Lineup.new(4)
  lineup.move(3, 1)
  lineup.move(2, 2)
  expect lineup.frames == [0, 3, 2, 1]
  expect lineup.position_of(3) == 1 and lineup.position_of(1) == 3
}
