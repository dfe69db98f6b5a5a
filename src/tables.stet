// Tables of records, in key order. Each is a B+ tree, and exists for as long as it has a record.
//
// A scan reads a branch and then its children, and each new page is put at its place in that order.
//
// A tree only grows or shrinks at its top, and a split gives each branch two children or more. That
// keeps it shallow. Releases before shallow trees left some whose leaves are at different depths.
import ./branch_index { BranchIndex }
import ./draft { Draft }
import ./handover { Handover, LeafKeys }
import ./homes { Position }
import ./node { Child, Node, Record, StoredNode }
import ./page_ids { PageId }
import ./pager { Pager, Receipt }

// With no value, it deletes the record.
pub data Change { table: Str, key: Str, value: Str? }

// Both ends are included.
pub data KeyRange { from: Str = "", to: Str? = none }

// Makes all of the changes or none. If several have the same key, the last one counts.
pub fn commit(edit pager: Pager, changes: [Change], budget: Size) -> Receipt {
  var by_table = Map<Text, List<Change>>()
  for change in reverse changes { by_table.get_or_insert(change.table, []).push(change) }

  var draft = pager.draft()
  for name in by_table.keys().sorted() {
    // A sort by one string is several times faster than one by a pair.
    edit latest = by_table[name]
    latest.sort_by(change => change.key)
    latest.dedup_by(change => change.key)
    update_table(edit pager, edit draft, name, latest)
  }

  pager.commit(draft, budget)
}

fn update_table(edit pager: Pager, edit draft: Draft, name: Str, changes: [Change]) {
  level = if pager.map.root.tables.get(name) is some(top) {
    update_node(edit pager, edit draft, top, changes, Place {}, none).nodes else return
  } else {
    save_leaves(edit draft, merged([], changes), [])
  }

  set_table(edit draft, name, level)
}

// Makes a table of these nodes, under as many levels of branches as it takes.
pub fn set_table(edit draft: Draft, name: Str, take level: List<Child>) {
  while level.size > 1 { level = save_branches(edit draft, level, []) }
  if level is [top] { draft.tables[name] = top.pages } else { _ = draft.tables.swap_remove(name) }
}

// A child of a branch that's in the pager's cache, by that branch's first page.
pub data Link { branch: PageId, child: Size }

pub fn Link.lowest_key(self, pager: Pager) -> Str {
  from pager

  pager.branches[@branch].lowest_key(@child)?.utf8() else panic("a branch has each child's key")
}

pub fn Link.pages(self, pager: Pager) -> List<PageId> { pager.branches[@branch].pages_of(@child) }

// The links to a node, and to the one that has the keys after it. The top has neither.
pub data Place { own: Link? = none, next: Link? = none }

data Updated {
  // What takes the node's place: an empty list if it's emptied, and several if it splits. It's none
  // if its parent can stay as it is.
  nodes: List<Child>?,
  passed_on: Handover?,  // by its last leaf, to the one after it
}

// `received` is what the leaf before this node has handed over, which `changes` starts with.
fn update_node(
  edit pager: Pager,
  edit draft: Draft,
  pages: [PageId],
  changes: [Change],
  place: Place,
  take received: Handover?,
) -> Updated {
  if not pager.branches.has(pages[0]) {
    // This comes first, since a large leaf that hands over all of its changes needn't be read.
    passed_on = Handover.from_node(edit pager, pages, changes, place)
    own = changes[..changes.size - (passed_on?.count else 0)]
    if own.is_empty() { return Updated { nodes: none, passed_on } }

    stored = StoredNode.read(edit pager, pages)
    match stored.decode() {
      :leaf(records) => {
        key = if place.own is some(link) { link.lowest_key(pager) } else { records[0].key }
        nodes = update_leaf(edit draft, records, pages, own, key, received)
        return Updated { nodes, passed_on }
      }
      :branch(children) => pager.branches[pages[0]] = BranchIndex.of(children)
    }
  }

  (replacements, passed_on) =
    update_children(edit pager, edit draft, pages[0], changes, place.next, received)
  Updated { nodes: update_branch(edit pager, edit draft, pages, replacements, place), passed_on }
}

// What takes the place of some of a branch's children, in order, each with that child's position.
type Replacements = List<(Size, List<Child>)>

// Gives each child of a cached branch its changes. Also returns what the last has passed on, which
// is for the node `after_branch`.
fn update_children(
  edit pager: Pager,
  edit draft: Draft,
  branch: PageId,
  changes: [Change],
  after_branch: Link?,
  take received: Handover?,
) -> (Replacements, Handover?) {
  var replacements: Replacements = [], rest = changes, unvisited: Size = 0
  var for_next_child = received
  while rest.first() is some(change) {
    // A change that's been handed over has a key that leads to the child before.
    index = pager.branches[branch]
    own = Link { branch, child: max(index.child_for(change.key), unvisited) }
    (count, next) = if index.lowest_key(own.child + 1) is some(end) {
      (
        rest.partition_point(each => each.key.bytes.less(end)),
        Link { branch, child: own.child + 1 },
      )
    } else {
      (rest.size, after_branch)
    }

    (pages, place) = (copy index.pages_of(own.child), Place { own, next })
    Updated { nodes, passed_on } =
      update_node(edit pager, edit draft, pages, rest[..count], place, for_next_child)
    if take nodes is some(new) { replacements.push((own.child, new)) }
    for_next_child = passed_on

    if next == after_branch { break }  // That was the last child.
    (rest, unvisited) = (rest[count - (for_next_child?.count else 0)..], own.child + 1)
  }

  (replacements, for_next_child)
}

fn update_branch(
  edit pager: Pager,
  edit draft: Draft,
  pages: [PageId],
  take replacements: Replacements,
  place: Place,
) -> List<Child>? {
  if replacements.is_empty() { return none }
  stored = StoredNode.read(edit pager, pages)
  :branch(children) = stored.decode() else fail stored.damage()
  updated = replaced(children, replacements)

  // At the top, an only child takes its branch's place. Elsewhere it gets a new branch beside it,
  // since the old one may be far away by now.
  if updated.size <= 1 {
    draft.remove(pages)
    return if place.own is none { updated } else { save_branches(edit draft, updated, []) }
  }

  unless_same(save_branches(edit draft, updated, pages), children[0].lowest_key, pages)
}

fn update_leaf(
  edit draft: Draft,
  records: [Record],
  pages: [PageId],
  changes: [Change],
  lowest_key: Str,
  received: Handover?,
) -> List<Child>? {
  after = merged(records, changes)
  if after == records { return none }
  var leaves = save_leaves(edit draft, after, pages)
  if edit leaves.first() is some(leaf) and leaf.pages.size == 1 {
    before = LeafKeys { lowest: lowest_key, first: records[0].key }
    if handover.key_in_gap(before, after[0].key, received) is some(key) { leaf.lowest_key = key }
  }

  unless_same(leaves, lowest_key, pages)
}

fn unless_same(take nodes: List<Child>, key: Str, pages: [PageId]) -> List<Child>? {
  if nodes is [only] and only.lowest_key == key and only.pages == pages { none } else { nodes }
}

fn replaced(children: [Child], take replacements: Replacements) -> List<Child> {
  var updated = List<Child>(), next: Size = 0
  for (at, nodes) in take replacements {
    updated.extend(children[next..at])
    updated.append(nodes)
    next = at + 1
  }

  updated.extend(children[next..])
  updated
}

// Both lists are in key order, and neither has a key twice.
fn merged(records: [Record], changes: [Change]) -> List<Record> {
  var out = List<Record>(), rest = records
  out.reserve(records.size + changes.size)
  for change in changes {
    earlier = rest.partition_point(record => record.key < change.key)
    out.extend(rest[..earlier])
    rest = rest[earlier..]
    if rest.first()?.key == change.key { rest = rest[1..] }
    if change.value is some(value) { out.push(Record { key: change.key, value }) }
  }

  out.extend(rest)
  out
}

fn save_leaves(edit draft: Draft, records: [Record], old_pages: [PageId]) -> List<Child> {
  if records.is_empty() { draft.remove(old_pages) }

  var saved = List<Child>(), position = Position.apart
  for (start, end) in node.split(records.map(record => record.weight()), 1) {
    leaf = Node.leaf(copy records[start..end])
      .save(edit draft, if start == 0 { old_pages } else { [] }, position)
    position = :after(leaf.pages[leaf.pages.size - 1])
    saved.push(leaf)
  }

  saved
}

fn save_branches(edit draft: Draft, children: [Child], old_pages: [PageId]) -> List<Child> {
  // With two children or more to a branch, each level is smaller than the one below it.
  var saved = List<Child>()
  for (start, end) in node.split(children.map(child => child.weight()), 2) {
    position = Position.before(children[start].pages[0])
    saved.push(
      Node.branch(copy children[start..end])
        .save(edit draft, if start == 0 { old_pages } else { [] }, position)
    )
  }

  saved
}

pub fn get(edit pager: Pager, name: Str, key: Str) -> Text? {
  var found: Text? = none
  scan(edit pager, name, KeyRange { from: key, to: key }, record => found = record.value)
  found
}

// Visits a table's records in key order. A table that doesn't exist has none.
pub fn scan<E>(edit pager: Pager, name: Str, range: KeyRange, visit: fn(Record) fails E) {
  top = copy pager.map.root.tables.get(name) else return
  scan_nodes(edit pager, [top], range, visit)
}

// Visits the records under some nodes, which are given last first.
pub fn scan_nodes<E>(
  edit pager: Pager,
  take pending: List<List<PageId>>,
  range: KeyRange,
  visit: fn(Record) fails E,
) {
  while pending.pop() is some(pages) {
    stored = StoredNode.read(edit pager, pages)
    match take stored.decode() {
      :leaf(records) => for record in records {
        if range.has(record.key) { visit(record) }
      }
      :branch(children) => pending.append(range.last_first(children))
    }
  }
}

pub fn KeyRange.has(self, key: [u8]) -> Bool { not key.less(@from) and @reaches(key) }

fn KeyRange.reaches(self, key: [u8]) -> Bool {
  if @to is some(last) { not last.bytes.less(key) } else { true }
}

// Returns the pages of the children that may have keys in the range, from the last to the first.
pub fn KeyRange.last_first(self, take children: List<Child>) -> List<List<PageId>> {
  var nodes = List<List<PageId>>()
  while children.pop() is some(child) {
    is_first = child.lowest_key <= @from
    if @reaches(child.lowest_key) { nodes.push(child.pages) }
    if is_first { break }
  }

  nodes
}
