// Some consecutive ticks or pages. A range leaves out `to`, and is never empty.
pub data Range { from: Int, to: Int } where 0 <= from < to

pub fn Range.size(self) -> Int { @to - @from }

// The least range that has both.
pub fn Range.joined(self, other: Range) -> Range {
  Range { from: min(@from, other.from), to: max(@to, other.to) }
}
