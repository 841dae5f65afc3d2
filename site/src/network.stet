// Shares out weight among links of limited strength, to find the parts that can't be carried
// however it's shared. This is a maximum flow, and those parts are one side of its minimum cut.
part proofs/network

// The node that everything hangs from.
pub const anchor = 0

// `spare` is how much more weight could be passed along this link.
type Link { from: Size, to: Size, spare: Int }

type Node { weight: Int, links: List<Size> = [] }

pub type Network { nodes: List<Node>, links: List<Link> }
  claim anchor < @nodes.size and @links.size % 2 == 0
  claim every node in @nodes { node.weight >= 0 }
  claim every link in @links {
    link.from < @nodes.size and link.to < @nodes.size and link.spare >= 0
  }
  // Each link is stored beside an opposite one, by which its weight can be handed back.
  claim every i, link in @links {
    opposite(i) < @links.size
      and @links[opposite(i)].from == link.to
      and @links[opposite(i)].to == link.from
  }
  // A node lists just the links that leave it.
  claim every i, link in @links { link.from < @nodes.size and @nodes[link.from].links.has(i) }
  claim every n, node in @nodes {
    every i in node.links { i < @links.size and @links[i].from == n }
  }

// Any choice of nodes.
pub spec data Part { is_in: [Bool] }

pub spec fn Part.has(self, node: Int) -> Bool { 0 <= node < @is_in.size and @is_in[node] }

pub spec fn Part.is_left_by(self, from: Int, to: Int) -> Bool { @has(from) and not @has(to) }

pub spec fn Part.is_within(self, other: Part) -> Bool {
  every node in 0..@is_in.size {
    if @has(node) { other.has(node) }
  }
}

pub spec fn Network.size(self) -> Int { @nodes.size }

// How much more a part weighs than the links out of it can bear.
pub spec fn Network.excess(self, part: Part) -> Int {
  opaque

  weight_in(@nodes, part) - strength_out(@links, part)
}

spec fn weight_in(nodes: [Node], part: Part) -> Int {
  range_list(0, nodes.size).sum(node => if part.has(node) { nodes[node].weight } else { 0 })
}

spec fn strength_out(links: [Link], part: Part) -> Int {
  links.sum(link => if part.is_left_by(link.from, link.to) { link.spare } else { 0 })
}

// Of the parts that leave out the anchor, this is the smallest that has the greatest excess.
pub spec fn Network.is_worst(self, worst: Part) -> Bool {
  not worst.has(anchor) and every part: Part {
    if not part.has(anchor) {
      @excess(part) < @excess(worst) or (@excess(part) == @excess(worst) and worst.is_within(part))
    }
  }
}

pub fn Network.new() -> Network {
  claim result.size() == 1
  claim every part: Part { result.excess(part) == 0 }

  Network { nodes: [Node { weight: 0 }], links: [] }
}

pub fn Network.add_node(edit self, weight: Size) -> Size {
  claim result == old @size() and @size() == result + 1
  claim every part: Part {
    @excess(part) == (old self).excess(part) + if part.has(result) { weight } else { 0 }
  }

  @nodes.push(Node { weight })
  @nodes.size - 1
}

pub fn Network.link(edit self, from: Size, to: Size, strength: Size) {
  claim @size() == old @size()
  claim every part: Part {
    @excess(part) == (old self).excess(part) - if part.is_left_by(from, to) { strength } else { 0 }
  }

  @nodes[from].links.push(@links.size)
  @links.push(Link { from, to, spare: strength })
  @nodes[to].links.push(@links.size)
  @links.push(Link { from: to, to: from, spare: 0 })
}

fn opposite(link: Size) -> Int {
  claim result == if link % 2 == 0 { link + 1 } else { link - 1 }
  claim never panics

  link ^ 1
}

// Says of each node whether it's in a part that weighs more than the links out of it can bear.
pub fn Network.find_overloaded(edit self) -> List<Bool> {
  claim result.size == old @size() and (old self).is_worst(Part { is_in: result })

  while @pass_weight_up() {
    // Weight that leaves a part uses up as much of its links' strength, so the worst part stays so.
    invariant is_alike(old self, self)
  }

  overloaded = @follow_stuck_weight()
  proof smallest_trap_is_worst(self, Part { is_in: overloaded })
  overloaded
}

// No part's excess has changed.
spec fn is_alike(before: Network, after: Network) -> Bool {
  after.size() == before.size() and every part: Part { after.excess(part) == before.excess(part) }
}

// This part has all the weight that hasn't reached the anchor, and can't pass any of it out.
spec fn Network.is_trap(self, part: Part) -> Bool {
  (every node in 1..@nodes.size { @nodes[node].weight == 0 or part.has(node) })
    and every link in @links { link.spare == 0 or not part.is_left_by(link.from, link.to) }
}

// Some weight is stuck, and takes with it every node that it could still be passed to.
fn Network.follow_stuck_weight(self) -> List<Bool> {
  claim result.size == @size() and @is_trap(Part { is_in: result })
  claim @is_in_every_trap(result)

  var overloaded = List.filled_by(@nodes.size, node => node != anchor and @nodes[node].weight > 0)
  var waiting = List<Size>()
  for node, is_stuck in overloaded {
    invariant every other in 0..node { waiting.has(other) or not overloaded[other] }

    if is_stuck { waiting.push(node) }
  }

  while waiting.pop() is some(node) {
    invariant every other in waiting { 0 <= other < overloaded.size and overloaded[other] }
    invariant every link in @links {
      if link.spare > 0 and overloaded[link.from] { overloaded[link.to] or waiting.has(link.from) }
    }

    for done, index in @nodes[node].links {
      invariant @is_in_every_trap(overloaded) and overloaded[node]
      invariant every other in 1..@nodes.size { @nodes[other].weight == 0 or overloaded[other] }
      invariant every i, link in @links {
        if link.spare > 0 and overloaded[link.from] {
          overloaded[link.to] or waiting.has(link.from) or @nodes[node].links[done..].has(i)
        }
      }

      link = @links[index]
      if link.spare == 0 or overloaded[link.to] { continue }
      overloaded[link.to] = true
      waiting.push(link.to)
    }
  }

  overloaded
}

spec fn Network.is_in_every_trap(self, is_in: [Bool]) -> Bool {
  every trap: Part {
    if @is_trap(trap) { Part { is_in }.is_within(trap) }
  }
}

// Moves weight toward the anchor, from the farthest node in. Returns false if none could move.
fn Network.pass_weight_up(edit self) -> Bool {
  claim is_alike(old self, self)
  claim result or any trap: Part { @is_trap(trap) and not trap.has(anchor) }

  routes = @routes_to_anchor()
  var has_moved = false
  for at, link in reverse routes {
    invariant has_moved or identical(self, old self)
    invariant has_moved or every i in at..routes.size { @nodes[@links[routes[i]].from].weight == 0 }

    weight = min(@nodes[@links[link].from].weight, @links[link].spare)
    if weight == 0 { continue }
    @pass_along(link, weight)
    has_moved = true
  }

  proof if not has_moved { cut_off_nodes_are_a_trap(self, routes) }
  has_moved
}

fn Network.pass_along(edit self, link: Size, weight: Int) {
  proved require link < @links.size
  proved require 0 <= weight <= min(@nodes[@links[link].from].weight, @links[link].spare)
  claim is_alike(old self, self) and @links.size == old @links.size

  (from, to, back) = (@links[link].from, @links[link].to, opposite(link))
  @nodes[from].weight -= weight
  spec halfway = @nodes
  @nodes[to].weight += weight
  @links[link].spare -= weight
  @links[back].spare += weight
  proof one_weight_differs(old @nodes, halfway, from)
  proof one_weight_differs(halfway, @nodes, to)
}

spec fn Network.has_route(self, routes: [Size], node: Int) -> Bool {
  node == anchor or any route in routes { route < @links.size and @links[route].from == node }
}

// No node that could pass weight toward the anchor has been left out.
spec fn Network.has_every_route(self, routes: [Size]) -> Bool {
  every link in @links {
    if link.spare > 0 and @has_route(routes, link.to) { @has_route(routes, link.from) }
  }
}

// For each node that has a route to the anchor with strength to spare, the first link of the
// shortest one. Nearer nodes come first.
fn Network.routes_to_anchor(self) -> List<Size> {
  claim every route in result { route < @links.size and @links[route].spare > 0 }
  claim @has_every_route(result)

  var routes = List<Size>()
  var seen = List.filled_by(@nodes.size, node => node == anchor)
  var waiting = Deque<Size>()
  waiting.push_back(anchor)
  while waiting.pop_front() is some(node) {
    invariant every link in @links {
      if link.spare > 0 and seen[link.to] { seen[link.from] or waiting.items().has(link.to) }
    }

    for done, link in @nodes[node].links {
      invariant every route in routes { route < @links.size and @links[route].spare > 0 }
      invariant every other in 0..@nodes.size { seen[other] == @has_route(routes, other) }
      invariant every i, other in @links {
        if other.spare > 0 and seen[other.to] {
          seen[other.from]
            or waiting.items().has(other.to)
            or @nodes[node].links[done..].has(opposite(i))
        }
      }

      farther = @links[link].to
      if seen[farther] or @links[opposite(link)].spare == 0 { continue }
      seen[farther] = true
      routes.push(opposite(link))
      waiting.push_back(farther)
    }
  }

  routes
}
