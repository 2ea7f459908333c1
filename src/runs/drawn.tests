// Scenarios for tests with generated inputs.
import random

pub type Few = Int where 0 <= it <= 12
pub type Name = a | b | c

pub table Work | words: Str {
  single       | "touch 7"
  range        | "touch 0..12"
  random       | "random 0..30 20"
  nothing      | "random 0 0"
  free         | "free 4..9"
}

pub data Line { tick: Few, more_ticks: Few, guest: Name, work: Work }
pub type Lines = List<Line> where 1 <= it.size <= 8

// Has a guest for each `Name`, and adds `shift` to the lines' ticks.
pub fn shifted_scenario(lines: [Line], shift: Int) -> Text {
  var text = "host 20\nguest a memory=10\nguest b memory=10 speed=1\nguest c memory=16 balloon=0"
  for line in lines {
    from = shift + line.tick
    end = if line.more_ticks == 0 { "" } else { "..{from + line.more_ticks + 1}" }
    text += "\n{from}{end} {line.guest.name} {line.work.words}"
  }

  text
}

pub data SmallGuest {
  minimum: Few,
  extra: Few,
  shares: Few,
  balloon: Few,
  speed: Few,
  busy_ticks: Few,
}

pub type SmallGuests = List<SmallGuest> where 1 <= it.size <= 4

fn SmallGuest.lines(self, name: Str, limit: Int?) -> Text {
  var contract = "memory={1 + @minimum + @extra} minimum={1 + @minimum} shares={1 + @shares}"
  if limit is some(size) { contract += " limit={size}" }
  """
    guest {name} {contract} balloon={@balloon} speed={@speed}
    0..{1 + @busy_ticks} {name} random 0..30 40
    {@busy_ticks} {name} free 0..10
    14..18 {name} touch 0..{1 + @extra}
    """
}

// The host has `spare` pages beyond the guests' minimums. `limits` has one for each guest, or none.
pub fn small_scenario(guests: [SmallGuest], spare: Int, limits: [Int] = []) -> Text {
  var text = "host {guests.sum(guest => 1 + guest.minimum) + spare}"
  for index, guest in guests { text += "\n{guest.lines("g{index}", limits.get(index))}" }
  text
}

// Mostly single touches, in roughly the order of their ticks, which begin at `start`.
pub fn random_line(
  edit rng: random.Rng,
  name: Str,
  elapsed: Int,
  stride: Int,
  start: Int = 0,
) -> Text {
  tick = start + elapsed
  page = stride * rng.below(60)
  match rng.below(40) {
    0 => "{tick}..{tick + 3} {name} random {page}..{page + 20} {rng.below(100)}"
    1 => "{tick} {name} touch {page}..{page + 9}"
    2 => "{tick}..{tick + 2} {name} touch {page}"
    3 => "{tick} {name} free {page}..{page + 3}"
    4 => "{start + rng.below(10)} {name} touch {4 * page}K"
    else => "{tick} {name} touch {page}"
  }
}
