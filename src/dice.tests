type Sides = Int where 1 <= it <= 4
type Step = roll(Sides) | look_ahead(Sides, u8)

test "looking ahead doesn't change the rolls" (steps: List<Step>, seed: u64, is_large: Bool) {
  scale = if is_large { min_sides_for_block / 3 } else { 1000 }
  var dice = Dice.new(random.new(seed)), plain = random.new(seed)
  for step in steps.first_items(12) {
    match step {
      :roll(sides) => expect dice.roll(sides * scale) == plain.below(sides * scale)
      :look_ahead(sides, count) => {
        dice.roll_ahead(sides * scale)
        taken = copy dice.upcoming().first_items(count)
        expect not dice.upcoming().is_empty()
        expect taken == List.filled_by(taken.size, _ => u32(plain.below(sides * scale)))
        dice.skip(taken.size)
      }
    }
  }
}
