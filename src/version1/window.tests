import random
import ./writer { describe }

test "the window has the last 64 trees, as the ring goes around" (seed: Int, spread: u8) {
  var rng = random.new(seed)
  all = List.filled_by(1 + Int(spread) % 24, id => u32(id))
  var window = Window.new(all.size), earlier: List<List<CladeId>> = [[]]
  for _ in 0..140 {
    clades = rng.sample(all, rng.below(all.size + 1))
    window.apply(describe(window, clades))
    earlier.push(clades.sorted())
    for age, shape in earlier.last_items(64).reversed() { expect window.shape(age) == shape }
  }
}
