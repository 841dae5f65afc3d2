import random

const node_count = 7

data Rope { from: Int, to: Int, strength: Int }

// A part has a bit for each node that's in it.
fn is_in(part: Int, node: Int) -> Bool { (part >> node) & 1 == 1 }

// Tries every part that leaves out the anchor, and returns the smallest of those whose weight is
// furthest beyond the strength of their ropes.
fn worst_part(weights: [Int], ropes: [Rope]) -> Int {
  var worst = 0, worst_excess = 0
  for part in 0..(1 << node_count) by 2 {
    var excess = 0
    for node, weight in weights {
      if is_in(part, node) { excess += weight }
    }

    for rope in ropes {
      if is_in(part, rope.from) and not is_in(part, rope.to) { excess -= rope.strength }
    }

    if excess > worst_excess { (worst, worst_excess) = (part, excess) }
  }

  worst
}

test "finds the same part as trying them all" {
  var rng = random.new(each(0..400))
  weights = List.filled_by(node_count, _ => rng.below(6))
  ropes = List.filled_by(rng.below(30), _ => Rope {
    from: rng.below(node_count),
    to: rng.below(node_count),
    strength: rng.below(9),
  })

  var network = Network()
  for weight in weights[1..] { _ = network.add_node(weight) }
  for rope in ropes { network.link(rope.from, rope.to, rope.strength) }

  worst = worst_part(weights, ropes)
  expect network.find_overloaded() == List.filled_by(node_count, node => is_in(worst, node))
}
