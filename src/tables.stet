// Tables of records, in key order. Each is a B+ tree, and exists for as long as it has a record.
//
// A scan reads a branch and then its children, and each new page is put at its place in that order.
//
// A tree only grows or shrinks at its top, and a split gives each branch two children or more. That
// keeps it shallow. Earlier releases didn't, so a tree's leaves may be at different depths.
import ./branch_index { BranchIndex }
import ./draft { Draft }
import ./homecoming { PageId }
import ./homes { Position }
import ./node { Child, Node, Record, StoredNode }
import ./pager { Pager, Receipt }

// With no value, it deletes the record.
pub data Change { table: Str, key: Str, value: Str? }

// Both ends are included.
pub data KeyRange { from: Str = "", to: Str? = none }

// Makes all of the changes or none. If several have the same key, the last one counts.
pub fn commit(edit pager: Pager, changes: [Change], budget: Size) -> Receipt {
  var by_table = Map<Text, List<Change>>()
  for change in reverse changes { by_table.get_or_insert(change.table, []).push(change) }

  var draft = pager.draft()
  for name in by_table.keys().sorted() {
    // A sort by one string is several times faster than one by a pair.
    edit latest = by_table[name]
    latest.sort_by(change => change.key)
    latest.dedup_by(change => change.key)
    update_table(edit pager, edit draft, name, latest)
  }

  pager.commit(draft, budget)
}

fn update_table(edit pager: Pager, edit draft: Draft, name: Str, changes: [Change]) {
  level = if pager.map.root.tables.get(name) is some(top) {
    update_node(edit pager, edit draft, top, changes, is_top: true) else return
  } else {
    save_leaves(edit draft, merged([], changes), [])
  }

  set_table(edit draft, name, level)
}

// Makes a table of these nodes, under as many levels of branches as it takes.
pub fn set_table(edit draft: Draft, name: Str, take level: List<Child>) {
  while level.size > 1 { level = save_branches(edit draft, level, []) }
  if level is [top] { draft.tables[name] = top.pages } else { _ = draft.tables.swap_remove(name) }
}

// Returns the nodes that take this one's place: an empty list if it's emptied, and several if it
// splits. Returns none if its parent can stay as it is.
fn update_node(
  edit pager: Pager,
  edit draft: Draft,
  pages: [PageId],
  changes: [Change],
  is_top: Bool = false,
) -> List<Child>? {
  if not pager.branches.has(pages[0]) {
    stored = StoredNode.read(edit pager, pages)
    match stored.decode() {
      :leaf(records) => return update_leaf(edit draft, records, pages, changes)
      :branch(children) => pager.branches[pages[0]] = BranchIndex.of(children)
    }
  }

  var replacements = List<(Size, List<Child>)>(), rest = changes
  while rest.first() is some(change) {
    index = pager.branches[pages[0]]
    at = index.child_for(change.key)
    count = if index.first_key(at + 1) is some(next) {
      rest.partition_point(each => each.key.bytes.less(next))
    } else {
      rest.size
    }

    child_pages = copy index.pages_of(at)
    if update_node(edit pager, edit draft, child_pages, rest[..count]) is some(nodes) {
      replacements.push((at, nodes))
    }

    rest = rest[count..]
  }

  if replacements.is_empty() { return none }
  stored = StoredNode.read(edit pager, pages)
  :branch(children) = stored.decode() else fail stored.damage()
  updated = replaced(children, replacements)

  // At the top, an only child takes its branch's place. Elsewhere it gets a new branch beside it,
  // since the old one may be far away by now.
  if updated.size <= 1 {
    draft.remove(pages)
    return if is_top { updated } else { save_branches(edit draft, updated, []) }
  }

  unless_same(save_branches(edit draft, updated, pages), children[0].first_key, pages)
}

fn update_leaf(
  edit draft: Draft,
  records: [Record],
  pages: [PageId],
  changes: [Change],
) -> List<Child>? {
  after = merged(records, changes)
  if after == records { return none }
  unless_same(save_leaves(edit draft, after, pages), records[0].key, pages)
}

fn unless_same(take nodes: List<Child>, first_key: Str, pages: [PageId]) -> List<Child>? {
  if nodes is [only] and only.first_key == first_key and only.pages == pages { none } else { nodes }
}

// The replacements are in order, and each has the position of the child that it's for.
fn replaced(children: [Child], take replacements: List<(Size, List<Child>)>) -> List<Child> {
  var updated = List<Child>(), next: Size = 0
  for (at, nodes) in take replacements {
    updated.extend(children[next..at])
    updated.append(nodes)
    next = at + 1
  }

  updated.extend(children[next..])
  updated
}

// Both lists are in key order, and neither has a key twice.
fn merged(records: [Record], changes: [Change]) -> List<Record> {
  var out = List<Record>(), rest = records
  out.reserve(records.size + changes.size)
  for change in changes {
    earlier = rest.partition_point(record => record.key < change.key)
    out.extend(rest[..earlier])
    rest = rest[earlier..]
    if rest.first()?.key == change.key { rest = rest[1..] }
    if change.value is some(value) { out.push(Record { key: change.key, value }) }
  }

  out.extend(rest)
  out
}

fn save_leaves(edit draft: Draft, records: [Record], old_pages: [PageId]) -> List<Child> {
  if records.is_empty() { draft.remove(old_pages) }

  var saved = List<Child>(), position = Position.apart
  for (start, end) in node.split(records.map(record => record.weight()), 1) {
    leaf = Node.leaf(copy records[start..end])
      .save(edit draft, if start == 0 { old_pages } else { [] }, position)
    position = :after(leaf.pages[leaf.pages.size - 1])
    saved.push(leaf)
  }

  saved
}

fn save_branches(edit draft: Draft, children: [Child], old_pages: [PageId]) -> List<Child> {
  // With two children or more to a branch, each level is smaller than the one below it.
  var saved = List<Child>()
  for (start, end) in node.split(children.map(child => child.weight()), 2) {
    position = Position.before(children[start].pages[0])
    saved.push(
      Node.branch(copy children[start..end])
        .save(edit draft, if start == 0 { old_pages } else { [] }, position)
    )
  }

  saved
}

pub fn get(edit pager: Pager, name: Str, key: Str) -> Text? {
  var found: Text? = none
  scan(edit pager, name, KeyRange { from: key, to: key }, record => found = record.value)
  found
}

// Visits a table's records in key order. A table that doesn't exist has none.
pub fn scan<E>(edit pager: Pager, name: Str, range: KeyRange, visit: fn(Record) fails E) {
  top = copy pager.map.root.tables.get(name) else return
  scan_nodes(edit pager, [top], range, visit)
}

// Visits the records under some nodes, which are given last first.
pub fn scan_nodes<E>(
  edit pager: Pager,
  take pending: List<List<PageId>>,
  range: KeyRange,
  visit: fn(Record) fails E,
) {
  while pending.pop() is some(pages) {
    stored = StoredNode.read(edit pager, pages)
    match take stored.decode() {
      :leaf(records) => for record in records {
        if range.has(record.key) { visit(record) }
      }
      :branch(children) => pending.append(range.last_first(children))
    }
  }
}

pub fn KeyRange.has(self, key: [u8]) -> Bool { not key.less(@from) and @reaches(key) }

fn KeyRange.reaches(self, key: [u8]) -> Bool {
  if @to is some(last) { not last.bytes.less(key) } else { true }
}

// Returns the pages of the children that may have keys in the range, from the last to the first.
pub fn KeyRange.last_first(self, take children: List<Child>) -> List<List<PageId>> {
  var nodes = List<List<PageId>>()
  while children.pop() is some(child) {
    is_first = child.first_key <= @from
    if @reaches(child.first_key) { nodes.push(child.pages) }
    if is_first { break }
  }

  nodes
}
