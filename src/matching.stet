// Pairs left nodes with right ones: as many pairs of the first rank as possible, then as many of
// the second as that allows, and so on. This is the algorithm of "Rank-maximal matchings", by
// Irving, Kavitha, Mehlhorn, Michail and Paluch (2006).

pub data Pair { left: Size, right: Size }

// The left nodes come first, and then the right ones.
type Graph { neighbours: List<List<Size>>, partners: List<Size?> }

// Returns each left node's partner. `ranks` has the pairs that may be chosen, the best first.
pub fn best(lefts: Size, rights: Size, ranks: [List<Pair>]) -> List<Size?> {
  nodes = lefts + rights
  var graph = Graph { neighbours: List.filled(nodes, []), partners: List.filled(nodes, none) }

  // Such a node is in every best choice from the earlier ranks, so it can't take a later pair.
  var is_needed = List.filled(nodes, false)
  for pairs in ranks {
    for pair in pairs {
      (a, b) = (pair.left, lefts + pair.right)
      if is_needed[a] or is_needed[b] { continue }
      graph.neighbours[a].push(b)
      graph.neighbours[b].push(a)
    }

    while graph.add_pairs(lefts) {}

    // A node is contested if a search from one without a partner reaches it. The best choices pair
    // it only with a spare node, which is one that some of them leave out.
    (from_left, from_right) = (graph.search(0, lefts), graph.search(lefts, nodes))
    is_contested = List.filled_by(nodes, at => (from_left[at] else from_right[at]) is not none)
    is_spare = graph.partners.map(partner => partner.map(at => is_contested[at]) else true)
    for a in 0..nodes {
      if is_spare[a] { continue }
      is_needed[a] = true
      graph.neighbours[a].retain(b => is_spare[b] or not (is_contested[a] or is_contested[b]))
    }
  }

  graph.partners[..lefts].map(partner => partner.map(node => Size(node - lefts)))
}

// Starts at the nodes in `from..to` that have no partner, and goes on to their neighbours, to the
// partners of those, and so on. Returns the node that each of the neighbours was reached from.
fn Graph.search(self, from: Size, to: Size) -> List<Size?> {
  var came_from: List<Size?> = List.filled(@partners.size, none), waiting = Deque<Size>()
  for node in from..to {
    if @partners[node] is none { waiting.push_back(node) }
  }

  while waiting.pop_front() is some(node) {
    for next in @neighbours[node] {
      if came_from[next] is not none { continue }
      came_from[next] = node
      if @partners[next] is some(partner) { waiting.push_back(partner) }
    }
  }

  came_from
}

// Changes partners along chains that have a node without one at each end. Returns false if there's
// no such chain.
fn Graph.add_pairs(edit self, lefts: Size) -> Bool {
  came_from = @search(0, lefts)
  var passed = Set<Size>()
  for end in lefts..@partners.size {
    if @partners[end] is not none { continue }
    chain = @chain_to(end, came_from, edit passed) else continue
    for (a, b) in chain {
      @partners[a] = b
      @partners[b] = a
    }
  }

  not passed.is_empty()
}

// Follows a search back to its start. Returns none if that meets a chain which was followed before.
fn Graph.chain_to(
  self,
  end: Size,
  came_from: [Size?],
  edit passed: Set<Size>,
) -> List<(Size, Size)>? {
  var chain = List<(Size, Size)>(), right = end
  loop {
    left = try came_from[right]
    if not passed.add(left) { return none }
    chain.push((left, right))
    right = @partners[left] else return chain
  }
}
