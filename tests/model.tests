// A slow, plain model of the heap. Its objects have ids and no addresses, so nothing in it moves.
// It calls nothing of the package's.

pub type Id = Int
pub type Content = nil | int(Int) | node(Id)

pub data Node { fields: List<Content>, is_old: Bool, hash: u64? = none, has_grown: Bool = false }

pub fn Node.words(self) -> Int { 1 + @fields.size + Int(@has_grown) }

// `entries` is in the order of its positions. `young_keys` lists those whose key or value is young.
pub data ModelTable {
  is_weak: Bool,
  // The node that it is, if it's a table object.
  owner: Id? = none,
  entries: Map<Id, Content> = Map(),
  young_keys: Set<Id> = Set(),
}

pub fn ModelTable.remove(edit self, key: Id) -> Content? {
  _ = @young_keys.swap_remove(key)
  @entries.swap_remove(key)
}

fn ModelTable.is_alive(self, live: Set<Id>) -> Bool {
  if @owner is some(id) { live.has(id) } else { true }
}

pub data Model {
  nodes: Map<Id, Node> = Map(),
  roots: List<Id> = [],
  tables: List<ModelTable> = [],
  next_id: Id = 0,
  last_size: Int = 0,
  collections: Int = 0,
  young_collections_in_a_row: Int = 0,
  // To table objects, since the last collection. Each new table object counts as eight.
  added_entries: Int = 0,
  pauses: Int = 0,
  must_run_full: Bool = false,
}

// The collection that an allocation runs.
pub type Due = nothing | young | full

pub data Outcome {
  reserved_words: Int = 0,
  moved_words: Int = 0,
  grown_objects: Int = 0,
  visited_entries: Int = 0,
  repaired_entries: Int = 0,
  dropped_entries: Int = 0,
  freed_tables: Int = 0,
}

pub fn Model.add(edit self, take node: Node) -> Id {
  id = @next_id
  @next_id += 1
  @nodes[id] = node
  id
}

// Makes a node a table object.
pub fn Model.add_table_to(edit self, owner: Id, is_weak: Bool) {
  @tables.push(ModelTable { is_weak, owner })
  @added_entries += 8
}

pub fn Model.put(edit self, table: Int, key: Id, value: Content) {
  @added_entries += Int(@tables[table].owner is not none and not @tables[table].entries.has(key))
  @tables[table].entries[key] = value
  if @is_young(:node(key)) or @is_young(value) {
    @tables[table].young_keys.add(key)
  } else {
    _ = @tables[table].young_keys.swap_remove(key)
  }
}

pub fn Model.due_before(self, words: Int, young_words: Int, max_words: Int) -> Due {
  young_nodes = @nodes.values().filter(node => not node.is_old)
  needed = @words() + words
  if @pauses > 0 {
    return if needed > max_words { :full } else { :nothing }
  }

  if @must_run_full { return :full }
  young_total = young_nodes.sum(node => node.words()) + words
  room = max_words - @nodes.values().filter(node => node.is_old).sum(node => node.words())
  is_early = @young_collections_in_a_row < max_words / 128 and 2 * young_total >= room
  has_many_entries = @added_entries > young_words
  if young_total <= young_words and needed <= max_words and not is_early and not has_many_entries {
    return :nothing
  }

  if @has_doubled(young_words, words) or needed > max_words { return :full }
  if words > young_words and not has_many_entries { return :nothing }
  growth = young_nodes.count(node => node.hash is not none)
  if needed + growth > max_words { :full } else { :young }
}

pub fn Model.has_doubled(self, young_words: Int, new_words: Int = 0) -> Bool {
  @size() + new_words > 2 * (@last_size + 2 * young_words)
}

// Call this after a young collection that was asked for, and when the last pause ends.
pub fn Model.owe_full_if_doubled(edit self, young_words: Int) {
  if @has_doubled(young_words) { @must_run_full = true }
}

// Whether a new node starts old, once any collection that was due has run.
pub fn Model.starts_old(self, words: Int, young_words: Int) -> Bool {
  taken = @nodes.values().filter(node => not node.is_old).sum(node => node.words())
  words > if @pauses > 0 { young_words - taken } else { young_words }
}

pub fn Model.words(self) -> Int { @nodes.values().sum(node => node.words()) }

// What counts toward doubling.
fn Model.size(self) -> Int {
  @words()
    + @roots.size
    + @tables.sum(table => table.entries.size)
    + 8 * @tables.count(table => table.owner is not none)
}

// The words that the reachable nodes would take after a full collection, hidden words included.
pub fn Model.live_words(self, pending: [Content]) -> Int {
  live = @survivors(true, pending)
  var words = 0
  for id, node in @nodes {
    if live.has(id) { words += 1 + node.fields.size + Int(node.hash is not none) }
  }

  words
}

// `pending` has the fields of a node that's about to be made.
pub fn Model.collect(edit self, is_full: Bool, pending: [Content]) -> Outcome {
  live = @survivors(is_full, pending)
  var outcome = Outcome { freed_tables: @tables.count(table => not table.is_alive(live)) }
  @tables.retain(table => table.is_alive(live))
  for table in @tables {
    for key, value in table.entries {
      key_moves = is_full or @is_young(:node(key))
      outcome.visited_entries += Int(key_moves or @is_young(value))
      outcome.repaired_entries += Int(key_moves and live.has(key))
      outcome.dropped_entries += Int(not live.has(key))
    }
  }

  for id, edit node in @nodes {
    if node.is_old and not is_full { continue }
    grows = node.hash is not none and not node.has_grown
    node.is_old = true
    if grows { node.has_grown = true }
    outcome.reserved_words += node.words()
    if live.has(id) {
      outcome.moved_words += node.words()
      outcome.grown_objects += Int(grows)
    }
  }

  for edit table in @tables {
    visited = if is_full { table.entries.keys() } else { table.young_keys.keys() }
    for key in reverse visited {
      if not live.has(key) { _ = table.remove(key) }
    }

    table.young_keys.clear()
  }

  @young_collections_in_a_row = if is_full { 0 } else { @young_collections_in_a_row + 1 }
  @collections += 1
  @added_entries = 0
  @nodes.retain((id, _) => live.has(id))
  if is_full { (@last_size, @must_run_full) = (@size(), false) }
  outcome
}

fn Model.is_young(self, content: Content) -> Bool {
  content is :node(id) and @nodes.get(id) is some(node) and not node.is_old
}

fn Model.survivors(self, is_full: Bool, pending: [Content]) -> Set<Id> {
  var live = Set.of(@roots + ids_in(pending))
  loop {
    known = live.size
    for id, node in @nodes {
      if node.is_old and not is_full { live.add(id) }
      if live.has(id) { live.extend(ids_in(node.fields)) }
    }

    for table in @tables {
      if not table.is_alive(live) { continue }
      for key, value in table.entries {
        if live.has(key) or not table.is_weak { live.extend(ids_in([:node(key), value])) }
      }
    }

    if live.size == known { return live }
  }
}

fn ids_in(contents: [Content]) -> List<Id> {
  contents.filter_map(content => if content is :node(id) { some(id) } else { none })
}
