// A record of over a page has a leaf to itself, and puts in falling order just after it would each
// rewrite it. So that leaf hands them over to the next one, if both they and that have at most half
// as many pages as it does.
//
// The next leaf's lowest key then drops to just above the large record's. Later puts in that gap go
// straight to it and leave its key as it is, so they don't rewrite its parent either, which lists
// all of the large record's pages.
import ./device { page_size }
import ./node { Record, StoredNode }
import ./page_ids { PageId }
import ./pager { Pager }
import ./tables { Change, Place }

// The last `count` of a leaf's changes, which it has left to the next leaf. That one may have any
// key from `lowest_key` on.
pub data Handover { count: Size, lowest_key: Text }

// Returns none unless the node is a large record's leaf, and stays one. It reads only its first
// page.
pub fn Handover.from_node(
  edit pager: Pager,
  pages: [PageId],
  changes: [Change],
  place: Place,
) -> Handover? {
  if pages.size == 1 { return none }
  (key, next, half) = (Text((try place.own).lowest_key(pager)), try place.next, pages.size / 2)
  if changes.any(change => change.key == key and page_count(change) <= 1) { return none }
  kept = (changes.find_last_where(each => each.key <= key or page_count(each) > half) else -1) + 1
  if kept == changes.size or not is_large_leaf(edit pager, pages) { return none }
  if pages_in_first_leaf(edit pager, next.pages(pager)) > half { return none }

  // No key comes between the last that it keeps and this one.
  last_key: Str = if kept > 0 and changes[kept - 1].key > key { changes[kept - 1].key } else { key }
  Handover { count: changes.size - kept, lowest_key: last_key + "\u{0}" }
}

// About how many pages its record fills.
fn page_count(change: Change) -> Size {
  Record { key: change.key, value: change.value else return 0 }.weight().ceil_div(page_size)
}

fn is_large_leaf(edit pager: Pager, pages: [PageId]) -> Bool {
  pages.size > 1 and node.has_one_record(pager.read(pages[0]))
}

fn pages_in_first_leaf(edit pager: Pager, pages: [PageId]) -> Size {
  if is_large_leaf(edit pager, pages) { return pages.size }
  stored = StoredNode.read(edit pager, pages)
  :branch(children) = stored.decode() else return pages.size
  pages_in_first_leaf(edit pager, children[0].pages)
}

// A leaf's keys before an update. The lowest is below the first if it has taken over a gap.
pub data LeafKeys { lowest: Str, first: Str }

// Returns the lowest key for a leaf of one page that now starts at `first_key`, or none if that's
// just `first_key`. It takes over the gap with a handed-over record, and keeps one that it had.
pub fn key_in_gap(before: LeafKeys, first_key: Str, received: Handover?) -> Str? {
  if first_key < before.lowest { return received?.lowest_key }
  if before.lowest < before.first { before.lowest } else { none }
}
