// Reads a scenario in pieces, on all cores, so that its text is never in memory all at once.
import cores
import io
import ./piece { Piece }
import ./scenario { Draft, Scenario }

// A piece fits in a core's cache.
const default_piece_size = 256 * 1024

// How far past its end a piece first looks for the end of its last line.
const overlap = 256

// Reads standard input if there's no path.
pub fn read_scenario(path: Path?, piece_size: Size = default_piece_size) -> Scenario {
  var reader = if regular_file(path) is some(file) {
    size = file.size()
    if size > piece_size { return read_file(file, size, piece_size).finish() }
    file.into_reader()
  } else {
    io.reader_or_stdin(path)
  }

  if reader.fill(piece_size) < piece_size { return scenario.parse(reader.buffered()) }
  read_stream(reader, piece_size).finish()
}

fn regular_file(path: Path?) -> io.File? {
  named = path else return io.open_stdin()
  if io.stat(named)?.kind == :file { io.open(named) } else { none }
}

// Each core reads its own pieces.
fn read_file(file: io.File, size: Size, piece_size: Size) -> Draft {
  starts = List.filled_by(size.ceil_div(piece_size), index => index * piece_size)
  cores.fold(
    starts,
    :in_order,
    Draft.new(),
    start => read_piece(file, start, min(start + piece_size, size), size),
    (edit draft, take next) => draft.add(next),
  )
}

// A piece has the lines that begin from `start` up to `end`.
fn read_piece(file: io.File, start: Size, end: Size, file_size: Size) -> Piece {
  from = max(start - 1, 0)
  var bytes = read_range(file, from, min(end + overlap, file_size))
  last = end - 1 - from
  first = if start == 0 { 0 } else { 1 + (bytes[..last].find('\n') else return piece.parse([])) }
  while not bytes[last..].has('\n') and from + bytes.size < file_size {
    bytes.append(read_range(file, from + bytes.size, min(from + 2 * bytes.size, file_size)))
  }

  lines = bytes[first..min(last + bytes[last..].find_or_end('\n') + 1, bytes.size)]
  piece.parse(if start == 0 { scenario.without_byte_order_mark(lines) } else { lines })
}

fn read_range(file: io.File, from: Size, to: Size) -> List<u8> {
  file.read_exact(from, to - from) else fail file.error(:busy)  // It has become shorter.
}

type Stream { reader: io.Reader, piece_size: Size }

// Returns whole lines, or none at the end of the input.
fn Stream.next(edit self) -> List<u8>? {
  is_first = @reader.position() == 0
  var wanted = @piece_size
  while @reader.fill(wanted) >= wanted and @reader.buffered().find_last('\n') is none {
    wanted = 2 * @reader.buffered().size
  }

  buffered = @reader.buffered()
  if buffered.is_empty() { return none }
  size = if buffered.find_last('\n') is some(at) { at + 1 } else { buffered.size }
  lines = copy if is_first {
    scenario.without_byte_order_mark(buffered[..size])
  } else {
    buffered[..size]
  }

  @reader.skip(size)
  lines
}

fn read_stream(take reader: io.Reader, piece_size: Size) -> Draft {
  (draft, _) = cores.fold_stream(
    Stream { reader, piece_size },
    Stream.next,
    :in_order,
    Draft.new(),
    lines => piece.parse(lines),
    (edit draft, take next) => draft.add(next),
  )

  draft
}
