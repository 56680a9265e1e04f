// Finds a floor or an occupant by its name, without a scan.
//
// A directory is a digital search tree. Each node is an entry, and at each level one more bit of
// the name's hash chooses between its two children. That keeps it about log2(n) deep with no
// rebalancing.
import xxh
import ./names { Name }
import ./records { Id, Store, damaged, link }

// Whoever owns a directory saves its root.
pub data Directory { root: Id? = none }

// `name` is the first of the name's text records, and `target` is the record that it names.
pub data Entry { name: Id, target: Id }

data Node { id: Id, hash: u32, entry: Entry, children: [Id?; 2] = [none, none] }

// Where a node hangs, or would hang. The root has no parent.
data Branch { parent: Node? = none, side: Size = 0 }

fn read_node(edit store: Store, id: Id) -> Node {
  fields = store.read(id, :entry)
  (some(name), some(target)) =
    (Id.of(fields[1]), Id.of(fields[2])) else fail damaged(id, "is an entry for nothing")
  children = [Id.of(fields[3]), Id.of(fields[4])]
  Node { id, hash: fields[0], entry: Entry { name, target }, children }
}

fn Node.write(self, edit store: Store) {
  (low, high) = (link(@children[0]), link(@children[1]))
  store.write(@id, :entry, [@hash, @entry.name, @entry.target, low, high, 0, 0, 0, 0])
}

// Returns the name's node if it has one, and where that hangs or would hang.
fn Directory.search(self, edit store: Store, name: Name) -> (Branch, Node?) {
  hash = xxh.xxh32(name)
  var branch = Branch {}, next = @root, depth = 0
  while next is some(id) {
    if depth >= store.count() { fail damaged(id, "is in a circle of entries") }
    node = read_node(edit store, id)
    if node.hash == hash and names.load(edit store, node.entry.name) == name {
      return (branch, node)
    }

    branch = Branch { parent: node, side: Int((hash >> (depth % 32)) & 1) }
    next = node.children[branch.side]
    depth += 1
  }

  (branch, none)
}

fn Directory.hang(edit self, edit store: Store, branch: Branch, child: Id?) {
  if branch.parent is some(parent) {
    var changed = parent
    changed.children[branch.side] = child
    changed.write(edit store)
  } else {
    @root = child
  }
}

pub fn Directory.find(self, edit store: Store, name: Name) -> Entry? {
  (_, node) = @search(edit store, name)
  node?.entry
}

// The caller has saved the name for `entry`, and has checked that it's not in use.
pub fn Directory.insert(edit self, edit store: Store, name: Name, entry: Entry) {
  (branch, none) = @search(edit store, name) else panic("the name is in use")
  node = Node { id: store.allocate(), hash: xxh.xxh32(name), entry }
  node.write(edit store)
  @hang(edit store, branch, node.id)
}

// The caller has checked that the name is in use.
pub fn Directory.retarget(self, edit store: Store, name: Name, target: Id) {
  (_, some(node)) = @search(edit store, name) else panic("the name isn't in use")
  Node { ..node, entry: Entry { ..node.entry, target } }.write(edit store)
}

// Frees a name and its entry. Returns the record that it named, or none if there's no such name.
pub fn Directory.remove(edit self, edit store: Store, name: Name) -> Id? {
  (branch, found) = @search(edit store, name)
  node = try found

  // Any leaf below the node can take its place, since its hash begins with the same path.
  var leaf = node, leaf_branch = branch, depth = 0
  while (leaf.children[0] else leaf.children[1]) is some(child) {
    if depth >= store.count() { fail damaged(child, "is in a circle of entries") }
    leaf_branch = Branch { parent: leaf, side: if leaf.children[0] is none { 1 } else { 0 } }
    leaf = read_node(edit store, child)
    depth += 1
  }

  @hang(edit store, leaf_branch, none)
  if leaf.id != node.id {
    // The node is read again, since it may have been the leaf's parent.
    Node { ..read_node(edit store, node.id), hash: leaf.hash, entry: leaf.entry }.write(edit store)
  }

  store.free(leaf.id)
  names.free(edit store, node.entry.name)
  node.entry.target
}

// Lists every entry, with the id of its own record, in no useful order.
pub fn Directory.entries(self, edit store: Store) -> List<(Id, Entry)> {
  var entries = List<(Id, Entry)>(), pending = List<Id?>()
  pending.push(@root)
  while pending.pop() is some(next) {
    id = next else continue
    if entries.size >= store.count() { fail damaged(id, "is in a circle of entries") }
    node = read_node(edit store, id)
    entries.push((id, node.entry))
    pending.extend(node.children)
  }

  entries
}
