// Why the weight that gets stuck marks the worst part.
part of network

proof fn one_weight_differs(before: [Node], after: [Node], node: Int) {
  require 0 <= node < before.size and after.size == before.size
  require every other in 0..before.size {
    other == node or after[other].weight == before[other].weight
  }

  claim every part: Part {
    weight_in(after, part) - weight_in(before, part)
      == if part.has(node) { after[node].weight - before[node].weight } else { 0 }
  } by {
    sum_differs_at(
      range_list(0, before.size),
      node,
      n => if part.has(n) { before[n].weight } else { 0 },
      n => if part.has(n) { after[n].weight } else { 0 },
    )
  }
}

// Once the nodes that have a route are all empty, the weight that's left is trapped in the others.
proof fn cut_off_nodes_are_a_trap(network: Network, routes: [Size]) {
  require network.has_every_route(routes)
  require every route in routes {
    route < network.links.size and network.nodes[network.links[route].from].weight == 0
  }

  claim any trap: Part { network.is_trap(trap) and not trap.has(anchor) }

  cut_off = Part {
    is_in: range_list(0, network.size()).map(node => not network.has_route(routes, node)),
  }

  prove network.is_trap(cut_off) and not cut_off.has(anchor)
}

// A trap has all the weight that's left, and no strength to set against it. So only another trap
// can match its excess.
proof fn smallest_trap_is_worst(network: Network, trap: Part) {
  require network.is_trap(trap) and network.is_in_every_trap(trap.is_in) and not trap.has(anchor)
  claim network.is_worst(trap)
}
