// The nodes of a table's B+ tree. A node usually takes one page. It takes as many as it needs if a
// key or a value is larger than that, so neither has a limit.
import bytes { Bytes }
import ./device { Damaged, Device, Location, page_size }
import ./draft { Draft }
import ./homes { Position }
import ./page_ids { PageId }
import ./pager { Pager }

pub data Record { key: Str, value: Str }

// A record that outlasts the bytes that it was read from.
pub data HeldRecord { key: Text, value: Text }

pub fn held(record: Record) -> HeldRecord { HeldRecord { key: record.key, value: record.value } }
pub fn HeldRecord.record(self) -> Record { Record { key: @key, value: @value } }

// A pointer to a node. It names pages and not slots, so it stays the same when they're copied.
//
// A search goes to this child for any key from `lowest_key` up to the next child's. That's the
// node's first key, except that a leaf of one page may have a lower one, in the gap after the
// table's earlier records. handover.stet says when it's given one.
pub data Child { lowest_key: Text, pages: List<PageId> }

pub Child is Bytes { lowest_key as "first_key" }

// Whether its key follows that rule. `previous` is the key of the last record before the node.
pub fn Child.has_right_key(self, node: Node, previous: Str?) -> Bool {
  if @lowest_key == node.first_key() { return true }
  is_after_previous = if previous is some(key) { key < @lowest_key } else { true }
  node is :leaf(_) and @pages.size == 1 and is_after_previous and @lowest_key < node.first_key()
}

// A node is never empty, and its items are in key order.
pub type Node = leaf(List<Record>) | branch(List<Child>)

Node is Bytes { is_saved = true }

// This is how std/bytes writes a leaf (`stet doc BYTES.binary`): the case, the number of records,
// their fields' names, and then each record's value and key.
pub const leaf_case: [u8] = [0xc1, 0x1d, 0xeb]
pub const field_names: [u8] = [2, 0x94, 0x91, 0x79, 0xa0]
pub const list_of_records = 160
pub const text_kind = 64

// Whether this is the first page of a leaf that has just one record.
pub fn has_one_record(page: [u8]) -> Bool {
  page.strip_prefix(leaf_case)?.first() == list_of_records + 1
}

// The bytes of a page that are left for items after a node's header.
pub const room = page_size - 32

// A split fills pages only this far, so that records can grow a little before the next one.
const fill = room * 7 / 8

// These are upper bounds on what an item takes in a node of one page.
pub fn Record.weight(self) -> Size { @key.size + @value.size + 6 }
pub fn Child.weight(self) -> Size { @lowest_key.size + 8 * @pages.size + 7 }

// Cuts items of these weights into runs of about equal weight, one for each node, and returns where
// each starts and ends. A run fits in a page unless it needs more for all to have `min_items`.
pub fn split(weights: [Size], min_items: Size) -> List<(Size, Size)> {
  // Each item is in one run, and no run has too few, unless that's all there are.
  claim every i, run in result {
    run.0 == if i == 0 { 0 } else { result[i - 1].1 }
  }

  claim (result.last()?.1 else 0) == weights.size
  claim result.size <= 1 or every run in result { run.1 - run.0 >= min_items }

  var runs = List<(Size, Size)>(), splitter = Splitter(weights.sum(), min_items)
  for at, weight in weights {
    invariant splitter.min_items == min_items
    invariant splitter.items == if runs.last() is some((start, end)) { end - start } else { 0 }
    invariant every i in 1..runs.size { runs[i - 1].1 - runs[i - 1].0 >= min_items }
    invariant (runs.last()?.1 else 0) == at

    if splitter.starts_run(weight) { runs.push((at, at)) }
    runs[runs.size - 1].1 += 1
  }

  // A last run that's short takes from the one before, or all of it if that would leave it short.
  if runs is [.., (start, _), (last_start, end)] and end - last_start < min_items {
    cut = end - min_items
    runs.truncate(runs.size - 2)
    runs.extend(if cut - start < min_items { [(start, end)] } else { [(start, cut), (cut, end)] })
  }

  runs
}

// Cuts as `split` does, an item at a time, but may leave the last run short.
pub type Splitter { share: Size, min_items: Size, items: Size = 0, filled: Size = 0 }

pub fn Splitter.new(total_weight: Size, min_items: Size) -> Splitter {
  share = if total_weight <= room {
    room + 1
  } else {
    total_weight.ceil_div(total_weight.ceil_div(fill))
  }

  Splitter { share, min_items }
}

pub fn Splitter.starts_run(edit self, weight: Size) -> Bool {
  is_full = @items >= @min_items and (@filled >= @share or @filled + weight > room)
  if is_full { (@items, @filled) = (0, 0) }
  (@items, @filled) = (@items + 1, @filled + weight)
  @items == 1
}

// A node's pages as they were read. A decoded node borrows its records from them.
pub type StoredNode { contents: List<u8>, first_slot: Size }

pub fn StoredNode.read(edit pager: Pager, pages: [PageId]) -> StoredNode {
  var contents = pager.read(pages[0])
  for page in pages[1..] { contents.append(pager.read(page)) }
  StoredNode { contents, first_slot: pager.map.location_of(pages[0]).slot }
}

pub fn StoredNode.read_at(edit device: Device, locations: [Location]) -> StoredNode {
  var contents = device.read_page(:pages, locations[0])
  for location in locations[1..] { contents.append(device.read_page(:pages, location)) }
  StoredNode { contents, first_slot: locations[0].slot }
}

pub fn StoredNode.decode(self) -> Node { Node.decode(@contents) else fail @damage() }

pub fn Node.encode(self) -> List<u8> { bytes.encode(self) }

pub fn Node.decode(contents: [u8]) -> Node? {
  var at = 0
  bytes.try_decode_at<Node>(contents, edit at)
}

pub fn StoredNode.damage(self) -> Damaged { :slot(:pages, @first_slot) }

// Of a branch, it's the lowest key of its first child.
pub fn Node.first_key(self) -> Str {
  match self {
    :leaf(records) => records[0].key
    :branch(children) => children[0].lowest_key
  }
}

// Puts a node in a draft, in the pages that it had and any more that it needs. If it had none, its
// first page goes at `position`.
pub fn Node.save(self, edit draft: Draft, old_pages: [PageId], position: Position) -> Child {
  contents = @encode()
  var pages = List<PageId>()
  for chunk in contents.chunks(page_size) {
    if old_pages.get(pages.size) is some(page) {
      draft.contents[page] = chunk
      pages.push(page)
    } else {
      pages.push(draft.add(if pages.last() is some(last) { :after(last) } else { position }, chunk))
    }
  }

  if old_pages.size > pages.size { draft.remove(old_pages[pages.size..]) }
  Child { lowest_key: @first_key(), pages }
}
