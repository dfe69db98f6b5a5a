// Tables of records, in key order. Each is a B+ tree, and exists for as long as it has a record.
//
// A scan reads a branch and then its children, and each new page is put at its place in that order.
//
// A tree only grows or shrinks at its top, and a split gives each branch two children or more. That
// keeps it shallow. Earlier releases didn't, so a tree's leaves may be at different depths.
//
// A record of over a page has a leaf to itself. Puts in falling order just after it would each
// rewrite it, so they go to the next leaf, if both they and that have at most half as many pages.
import ./branch_index { BranchIndex }
import ./device { page_size }
import ./draft { Draft }
import ./homecoming { PageId }
import ./homes { Position }
import ./node { Child, Node, Record, StoredNode }
import ./pager { Pager, Receipt }

// With no value, it deletes the record.
pub data Change { table: Str, key: Str, value: Str? }

// Both ends are included.
pub data KeyRange { from: Str = "", to: Str? = none }

// Makes all of the changes or none. If several have the same key, the last one counts.
pub fn commit(edit pager: Pager, changes: [Change], budget: Size) -> Receipt {
  var by_table = Map<Text, List<Change>>()
  for change in reverse changes { by_table.get_or_insert(change.table, []).push(change) }

  var draft = pager.draft()
  for name in by_table.keys().sorted() {
    // A sort by one string is several times faster than one by a pair.
    edit latest = by_table[name]
    latest.sort_by(change => change.key)
    latest.dedup_by(change => change.key)
    update_table(edit pager, edit draft, name, latest)
  }

  pager.commit(draft, budget)
}

fn update_table(edit pager: Pager, edit draft: Draft, name: Str, changes: [Change]) {
  level = if pager.map.root.tables.get(name) is some(top) {
    var handover: Handover? = none
    update_node(edit pager, edit draft, top, changes, Place {}, edit handover) else return
  } else {
    save_leaves(edit draft, merged([], changes), [])
  }

  set_table(edit draft, name, level)
}

// Makes a table of these nodes, under as many levels of branches as it takes.
pub fn set_table(edit draft: Draft, name: Str, take level: List<Child>) {
  while level.size > 1 { level = save_branches(edit draft, level, []) }
  if level is [top] { draft.tables[name] = top.pages } else { _ = draft.tables.swap_remove(name) }
}

// A child of a branch that's in the pager's cache, by that branch's first page.
data Link { branch: PageId, child: Size }

fn Link.key(self, pager: Pager) -> Str {
  from pager

  pager.branches[@branch].lowest_key(@child)?.utf8() else panic("a branch has each child's key")
}

// The links to a node, and to the one that has the keys after it. The top has neither.
data Place { own: Link? = none, next: Link? = none }

// The last `count` of a leaf's changes, which it has left to the next leaf. That one may have any
// key from `lowest_key` on.
data Handover { count: Size, lowest_key: Text }

// Returns the nodes that take this one's place: an empty list if it's emptied, and several if it
// splits. Returns none if its parent can stay as it is. `handover` is from the leaf before this
// node, and then from its own last leaf.
fn update_node(
  edit pager: Pager,
  edit draft: Draft,
  pages: [PageId],
  changes: [Change],
  place: Place,
  edit handover: Handover?,
) -> List<Child>? {
  if not pager.branches.has(pages[0]) {
    passed_on = handover_from(edit pager, pages, changes, place)
    own = changes[..changes.size - (passed_on?.count else 0)]
    if own.is_empty() {
      handover = passed_on
      return none
    }

    stored = StoredNode.read(edit pager, pages)
    match stored.decode() {
      :leaf(records) => {
        key = if place.own is some(link) { link.key(pager) } else { records[0].key }
        return update_leaf(edit draft, records, pages, own, key, replace(edit handover, passed_on))
      }
      :branch(children) => pager.branches[pages[0]] = BranchIndex.of(children)
    }
  }

  var replacements = List<(Size, List<Child>)>(), rest = changes, unvisited: Size = 0
  while rest.first() is some(change) {
    index = pager.branches[pages[0]]
    at = max(index.child_for(change.key), unvisited)
    (count, next) = if index.lowest_key(at + 1) is some(end) {
      (
        rest.partition_point(each => each.key.bytes.less(end)),
        Link { branch: pages[0], child: at + 1 },
      )
    } else {
      (rest.size, place.next)
    }

    child_pages = copy index.pages_of(at)
    below = Place { own: Link { branch: pages[0], child: at }, next }
    if update_node(edit pager, edit draft, child_pages, rest[..count], below, edit handover)
        is some(nodes) {
      replacements.push((at, nodes))
    }

    if next == place.next { break }  // That was the last child.
    (rest, unvisited) = (rest[count - (handover?.count else 0)..], at + 1)
  }

  if replacements.is_empty() { return none }
  stored = StoredNode.read(edit pager, pages)
  :branch(children) = stored.decode() else fail stored.damage()
  updated = replaced(children, replacements)

  // At the top, an only child takes its branch's place. Elsewhere it gets a new branch beside it,
  // since the old one may be far away by now.
  if updated.size <= 1 {
    draft.remove(pages)
    return if place.own is none { updated } else { save_branches(edit draft, updated, []) }
  }

  unless_same(save_branches(edit draft, updated, pages), children[0].lowest_key, pages)
}

// Returns none unless the node is a large record's leaf, and stays one. It reads only its first
// page.
fn handover_from(edit pager: Pager, pages: [PageId], changes: [Change], place: Place) -> Handover? {
  if pages.size == 1 { return none }
  (key, next, half) = (Text((try place.own).key(pager)), try place.next, pages.size / 2)
  if changes.any(change => change.key == key and change.page_count() <= 1) { return none }
  kept = (changes.find_last_where(each => each.key <= key or each.page_count() > half) else -1) + 1
  if kept == changes.size or not is_large_leaf(edit pager, pages) { return none }

  next_pages = copy pager.branches[next.branch].pages_of(next.child)
  if pages_in_first_leaf(edit pager, next_pages) > half { return none }

  // No key comes between the last that it keeps and this one.
  last_key: Str = if kept > 0 and changes[kept - 1].key > key { changes[kept - 1].key } else { key }
  Handover { count: changes.size - kept, lowest_key: last_key + "\u{0}" }
}

// About how many pages its record fills.
fn Change.page_count(self) -> Size {
  Record { key: @key, value: @value else return 0 }.weight().ceil_div(page_size)
}

fn is_large_leaf(edit pager: Pager, pages: [PageId]) -> Bool {
  pages.size > 1 and node.has_one_record(pager.read(pages[0]))
}

fn pages_in_first_leaf(edit pager: Pager, pages: [PageId]) -> Size {
  if is_large_leaf(edit pager, pages) { return pages.size }
  stored = StoredNode.read(edit pager, pages)
  :branch(children) = stored.decode() else return pages.size
  pages_in_first_leaf(edit pager, children[0].pages)
}

// `key` is the one that its parent has for it.
fn update_leaf(
  edit draft: Draft,
  records: [Record],
  pages: [PageId],
  changes: [Change],
  key: Str,
  handover: Handover?,
) -> List<Child>? {
  after = merged(records, changes)
  if after == records { return none }
  var leaves = save_leaves(edit draft, after, pages)

  // A leaf that has taken a handed-over record keeps the lowest key that it may have. Its parent
  // lists all of the large record's pages, and then needn't be rewritten for each such put either.
  if edit leaves.first() is some(first) and first.pages.size == 1 {
    if first.lowest_key < key {
      if handover is some(handed) { first.lowest_key = handed.lowest_key }
    } else if key < records[0].key {
      first.lowest_key = key
    }
  }

  unless_same(leaves, key, pages)
}

fn unless_same(take nodes: List<Child>, key: Str, pages: [PageId]) -> List<Child>? {
  if nodes is [only] and only.lowest_key == key and only.pages == pages { none } else { nodes }
}

// The replacements are in order, and each has the position of the child that it's for.
fn replaced(children: [Child], take replacements: List<(Size, List<Child>)>) -> List<Child> {
  var updated = List<Child>(), next: Size = 0
  for (at, nodes) in take replacements {
    updated.extend(children[next..at])
    updated.append(nodes)
    next = at + 1
  }

  updated.extend(children[next..])
  updated
}

// Both lists are in key order, and neither has a key twice.
fn merged(records: [Record], changes: [Change]) -> List<Record> {
  var out = List<Record>(), rest = records
  out.reserve(records.size + changes.size)
  for change in changes {
    earlier = rest.partition_point(record => record.key < change.key)
    out.extend(rest[..earlier])
    rest = rest[earlier..]
    if rest.first()?.key == change.key { rest = rest[1..] }
    if change.value is some(value) { out.push(Record { key: change.key, value }) }
  }

  out.extend(rest)
  out
}

fn save_leaves(edit draft: Draft, records: [Record], old_pages: [PageId]) -> List<Child> {
  if records.is_empty() { draft.remove(old_pages) }

  var saved = List<Child>(), position = Position.apart
  for (start, end) in node.split(records.map(record => record.weight()), 1) {
    leaf = Node.leaf(copy records[start..end])
      .save(edit draft, if start == 0 { old_pages } else { [] }, position)
    position = :after(leaf.pages[leaf.pages.size - 1])
    saved.push(leaf)
  }

  saved
}

fn save_branches(edit draft: Draft, children: [Child], old_pages: [PageId]) -> List<Child> {
  // With two children or more to a branch, each level is smaller than the one below it.
  var saved = List<Child>()
  for (start, end) in node.split(children.map(child => child.weight()), 2) {
    position = Position.before(children[start].pages[0])
    saved.push(
      Node.branch(copy children[start..end])
        .save(edit draft, if start == 0 { old_pages } else { [] }, position)
    )
  }

  saved
}

pub fn get(edit pager: Pager, name: Str, key: Str) -> Text? {
  var found: Text? = none
  scan(edit pager, name, KeyRange { from: key, to: key }, record => found = record.value)
  found
}

// Visits a table's records in key order. A table that doesn't exist has none.
pub fn scan<E>(edit pager: Pager, name: Str, range: KeyRange, visit: fn(Record) fails E) {
  top = copy pager.map.root.tables.get(name) else return
  scan_nodes(edit pager, [top], range, visit)
}

// Visits the records under some nodes, which are given last first.
pub fn scan_nodes<E>(
  edit pager: Pager,
  take pending: List<List<PageId>>,
  range: KeyRange,
  visit: fn(Record) fails E,
) {
  while pending.pop() is some(pages) {
    stored = StoredNode.read(edit pager, pages)
    match take stored.decode() {
      :leaf(records) => for record in records {
        if range.has(record.key) { visit(record) }
      }
      :branch(children) => pending.append(range.last_first(children))
    }
  }
}

pub fn KeyRange.has(self, key: [u8]) -> Bool { not key.less(@from) and @reaches(key) }

fn KeyRange.reaches(self, key: [u8]) -> Bool {
  if @to is some(last) { not last.bytes.less(key) } else { true }
}

// Returns the pages of the children that may have keys in the range, from the last to the first.
pub fn KeyRange.last_first(self, take children: List<Child>) -> List<List<PageId>> {
  var nodes = List<List<PageId>>()
  while children.pop() is some(child) {
    is_first = child.lowest_key <= @from
    if @reaches(child.lowest_key) { nodes.push(child.pages) }
    if is_first { break }
  }

  nodes
}
