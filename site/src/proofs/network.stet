part of network

proof fn one_weight_differs(before: [Node], after: [Node], node: Int) {
  require 0 <= node < before.size and after.size == before.size
  require every other in 0..before.size {
    other == node or after[other].weight == before[other].weight
  }

  claim every part: Part {
    weight_in(after, part) - weight_in(before, part)
      == if part.has(node) { after[node].weight - before[node].weight } else { 0 }
  } by {
    sum_differs_at(
      range_list(0, before.size),
      node,
      n => if part.has(n) { before[n].weight } else { 0 },
      n => if part.has(n) { after[n].weight } else { 0 },
    )
  }
}

// Once the nodes that have a route are all empty, the weight that's left is trapped in the others.
proof fn cut_off_nodes_are_a_trap(network: Network, routes: [Size]) {
  require network.has_every_route(routes)
  require every route in routes {
    route < network.links.size and network.nodes[network.links[route].from].weight == 0
  }

  claim any trap: Part { network.is_trap(trap) and not trap.has(anchor) }

  cut_off = Part {
    is_in: range_list(0, network.size()).map(node => not network.has_route(routes, node)),
  }

  prove network.is_trap(cut_off) and not cut_off.has(anchor)
}

proof fn smallest_trap_is_worst(network: Network, trap: Part) {
  require network.is_trap(trap) and network.is_in_every_trap(trap.is_in) and not trap.has(anchor)
  claim network.is_worst(trap)

  prove every part: Part {
    if not part.has(anchor) {
      network.excess(part) < network.excess(trap)
        or (network.excess(part) == network.excess(trap) and network.is_trap(part))
    }
  } by {
    only_a_trap_matches_a_trap(network, trap, part)
  }
}

// A trap has all the weight that there is, and no strength to set against it.
proof fn only_a_trap_matches_a_trap(network: Network, trap: Part, part: Part) {
  require network.is_trap(trap) and not part.has(anchor)
  claim network.excess(part) <= network.excess(trap)
  claim if network.excess(part) == network.excess(trap) { network.is_trap(part) }

  prove strength_out(network.links, trap) == 0

  strength_is_not_negative(network.links, part)
  weighs_no_more(network.nodes, part, trap)
}

proof fn strength_is_not_negative(links: [Link], part: Part) {
  require every link in links { link.spare >= 0 }
  claim strength_out(links, part) >= 0
  claim if strength_out(links, part) == 0 {
    every link in links { link.spare == 0 or not part.is_left_by(link.from, link.to) }
  }
}

proof fn weighs_no_more(nodes: [Node], part: Part, trap: Part) {
  require every n, node in nodes {
    node.weight == 0 or (node.weight > 0 and (trap.has(n) or not part.has(n)))
  }

  claim weight_in(nodes, part) <= weight_in(nodes, trap)
  claim if weight_in(nodes, part) == weight_in(nodes, trap) {
    every n, node in nodes { node.weight == 0 or part.has(n) == trap.has(n) }
  }
}
