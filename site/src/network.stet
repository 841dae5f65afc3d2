// Shares out weight among links of limited strength, to find the parts that can't be carried
// however it's shared. This is a maximum flow, and those parts are one side of its minimum cut.

// The node that everything hangs from.
pub const anchor = 0

// `spare` is how much more weight could be passed along this link.
type Link { to: Int, spare: Int }

type Node { weight: Int, links: List<Int> = [] }

pub type Network { nodes: List<Node>, links: List<Link> }

pub fn Network.new() -> Network { Network { nodes: [Node { weight: 0 }], links: [] } }

pub fn Network.add_node(edit self, weight: Int) -> Int {
  @nodes.push(Node { weight })
  @nodes.size - 1
}

// Each link is stored beside an opposite one, by which its weight can be handed back.
pub fn Network.link(edit self, from: Int, to: Int, strength: Int) {
  @nodes[from].links.push(@links.size)
  @links.push(Link { to, spare: strength })
  @nodes[to].links.push(@links.size)
  @links.push(Link { to: from, spare: 0 })
}

fn opposite(link: Int) -> Int { link ^ 1 }

// Says of each node whether it's in a part that weighs more than the links out of it can bear.
pub fn Network.find_overloaded(edit self) -> List<Bool> {
  while @pass_weight_up() {}

  // Some weight is stuck, and takes with it every node that it could still be passed to.
  var overloaded = List.filled_by(@nodes.size, node => node != anchor and @nodes[node].weight > 0)
  var waiting = List.filled_by(@nodes.size, node => node).filter(node => overloaded[node])
  while waiting.pop() is some(node) {
    for index in @nodes[node].links {
      link = @links[index]
      if link.spare == 0 or overloaded[link.to] { continue }
      overloaded[link.to] = true
      waiting.push(link.to)
    }
  }

  overloaded
}

// Moves weight toward the anchor, from the farthest node in. Returns false if none could move.
fn Network.pass_weight_up(edit self) -> Bool {
  var has_moved = false
  for link in @routes_to_anchor().reversed() {
    (from, to) = (@links[opposite(link)].to, @links[link].to)
    weight = min(@nodes[from].weight, @links[link].spare)
    if weight == 0 { continue }
    @nodes[from].weight -= weight
    @nodes[to].weight += weight
    @links[link].spare -= weight
    @links[opposite(link)].spare += weight
    has_moved = true
  }

  has_moved
}

// For each node that has a route to the anchor with strength to spare, the first link of the
// shortest one. Nearer nodes come first.
fn Network.routes_to_anchor(self) -> List<Int> {
  var routes = List<Int>()
  var seen = List.filled_by(@nodes.size, node => node == anchor)
  var waiting = Deque<Int>()
  waiting.push_back(anchor)
  while waiting.pop_front() is some(node) {
    for link in @nodes[node].links {
      farther = @links[link].to
      if seen[farther] or @links[opposite(link)].spare == 0 { continue }
      seen[farther] = true
      routes.push(opposite(link))
      waiting.push_back(farther)
    }
  }

  routes
}
