// Tables of records, in key order. Each is a B+ tree, and exists for as long as it has a record.
//
// A scan reads a branch and then its children, and each new page is put at its place in that order.
import ./draft { Draft }
import ./homecoming { PageId }
import ./homes { Position }
import ./node { Child, Node, Record, StoredNode }
import ./pager { Pager, Receipt }

// With no value, it deletes the record.
pub data Change { table: Str, key: Str, value: Str? }

// Both ends are included.
pub data KeyRange { from: Str = "", to: Str? = none }

// Makes all of the changes or none. If several have the same key, the last one counts.
pub fn commit(edit pager: Pager, changes: [Change], budget: Size) -> Receipt {
  var latest = changes.reversed()
  latest.sort_by(change => (change.table, change.key))
  latest.dedup_by(change => (change.table, change.key))

  var draft = pager.draft()
  for run in latest.chunks_by(change => change.table) {
    update_table(edit pager, edit draft, run[0].table, run)
  }

  pager.commit(draft, budget)
}

fn update_table(edit pager: Pager, edit draft: Draft, name: Str, changes: [Change]) {
  var level = if pager.map.root.tables.get(name) is some(top) {
    update_node(edit pager, edit draft, top, changes)
  } else {
    save_leaves(edit draft, merged([], changes), [])
  }

  while level.size > 1 { level = save_branches(edit draft, level, []) }
  if level is [top] { draft.tables[name] = top.pages } else { _ = draft.tables.swap_remove(name) }
}

// Returns the nodes that take this one's place: none if it's emptied, and several if it splits.
fn update_node(
  edit pager: Pager,
  edit draft: Draft,
  pages: [PageId],
  changes: [Change],
) -> List<Child> {
  stored = StoredNode.read(edit pager, pages)
  before = stored.decode()
  match before {
    :leaf(records) => {
      after = merged(records, changes)
      if after != records { return save_leaves(edit draft, after, pages) }
    }
    :branch(children) => {
      after = update_children(edit pager, edit draft, children, changes)
      if after != children { return save_branches(edit draft, after, pages) }
    }
  }

  [Child { first_key: before.first_key(), pages }]
}

fn update_children(
  edit pager: Pager,
  edit draft: Draft,
  children: [Child],
  changes: [Change],
) -> List<Child> {
  var updated = List<Child>(), rest = changes
  for i, child in children {
    count = if children.get(i + 1) is some(next) {
      rest.partition_point(change => change.key < next.first_key)
    } else {
      rest.size
    }

    if count == 0 {
      updated.push(child)
    } else {
      updated.append(update_node(edit pager, edit draft, child.pages, rest[..count]))
    }

    rest = rest[count..]
  }

  updated
}

// Both lists are in key order, and neither has a key twice.
fn merged(records: [Record], changes: [Change]) -> List<Record> {
  var out = List<Record>(), rest = records
  for change in changes {
    earlier = rest.partition_point(record => record.key < change.key)
    out.extend(rest[..earlier])
    rest = rest[earlier..]
    if rest.first()?.key == change.key { rest = rest[1..] }
    if change.value is some(value) { out.push(Record { key: change.key, value }) }
  }

  out.extend(rest)
  out
}

fn save_leaves(edit draft: Draft, records: [Record], old_pages: [PageId]) -> List<Child> {
  if records.is_empty() { draft.remove(old_pages) }

  var saved = List<Child>(), position = Position.apart
  for (start, end) in node.split(records.map(record => record.weight()), 1) {
    leaf = Node.leaf(copy records[start..end])
      .save(edit draft, if start == 0 { old_pages } else { [] }, position)
    position = :after(leaf.pages[leaf.pages.size - 1])
    saved.push(leaf)
  }

  saved
}

fn save_branches(edit draft: Draft, children: [Child], old_pages: [PageId]) -> List<Child> {
  // An only child takes its branch's place.
  if children.size <= 1 {
    draft.remove(old_pages)
    return children
  }

  // With two children or more to a branch, each level is smaller than the one below it.
  var saved = List<Child>()
  for (start, end) in node.split(children.map(child => child.weight()), 2) {
    position = Position.before(children[start].pages[0])
    saved.push(
      Node.branch(copy children[start..end])
        .save(edit draft, if start == 0 { old_pages } else { [] }, position)
    )
  }

  saved
}

pub fn get(edit pager: Pager, name: Str, key: Str) -> Text? {
  var found: Text? = none
  scan(edit pager, name, KeyRange { from: key, to: key }, record => found = record.value)
  found
}

// Visits a table's records in key order. A table that doesn't exist has none.
pub fn scan<E>(edit pager: Pager, name: Str, range: KeyRange, visit: fn(Record) fails E) {
  top = pager.map.root.tables.get(name) else return
  var pending = List<List<PageId>>()
  pending.push(top)
  while pending.pop() is some(pages) {
    stored = StoredNode.read(edit pager, pages)
    match stored.decode() {
      :leaf(records) => for record in records {
        if range.from <= record.key and range.reaches(record.key) { visit(record) }
      }
      :branch(children) => for child in reverse children {
        if range.reaches(child.first_key) { pending.push(child.pages) }
        if child.first_key <= range.from { break }
      }
    }
  }
}

fn KeyRange.reaches(self, key: Str) -> Bool {
  if @to is some(last) { key <= last } else { true }
}
