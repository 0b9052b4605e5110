// A slow, plain model of the heap. Its objects have ids and no addresses, so nothing in it moves.
// It calls nothing of the package's.

pub type Id = Int
pub type Content = nil | int(Int) | node(Id)

pub data Node { fields: List<Content>, is_old: Bool }

pub fn Node.words(self) -> Int { 1 + @fields.size }

pub data Model { nodes: Map<Id, Node> = Map(), roots: List<Id> = [], next_id: Id = 0 }

pub data Outcome { moved_words: Int = 0 }

pub fn Model.add(edit self, take node: Node) -> Id {
  id = @next_id
  @next_id += 1
  @nodes[id] = node
  id
}

pub fn Model.words(self) -> Int { @nodes.values().sum(node => node.words()) }

// `pending` has the fields of a node that's about to be made.
pub fn Model.collect(edit self, is_full: Bool, pending: [Content]) -> Outcome {
  live = @survivors(is_full, pending)
  @nodes.retain((id, _) => live.has(id))

  var outcome = Outcome {}
  for _, edit node in @nodes {
    if node.is_old and not is_full { continue }
    node.is_old = true
    outcome.moved_words += node.words()
  }

  outcome
}

fn Model.survivors(self, is_full: Bool, pending: [Content]) -> Set<Id> {
  var live = Set.of(@roots + ids_in(pending))
  loop {
    known = live.size
    for id, node in @nodes {
      if node.is_old and not is_full { live.add(id) }
      if live.has(id) { live.extend(ids_in(node.fields)) }
    }

    if live.size == known { return live }
  }
}

fn ids_in(contents: [Content]) -> List<Id> {
  contents.filter_map(content => if content is :node(id) { some(id) } else { none })
}
