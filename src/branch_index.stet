// A branch's children, packed so that they're quick to search and small to keep.
import ./node { Child }
import ./page_ids { PageId }

pub type BranchIndex {
  keys: List<u8>,
  key_ends: List<Size>,
  pages: List<PageId>,
  page_ends: List<Size>,  // This is empty if each child has one page.
}

pub fn BranchIndex.of(children: [Child]) -> BranchIndex {
  var index = BranchIndex { keys: [], key_ends: [], pages: [], page_ends: [] }
  index.keys.reserve_exact(children.sum(child => child.lowest_key.size))
  index.key_ends.reserve_exact(children.size)
  index.pages.reserve_exact(children.size)
  has_long_child = children.any(child => child.pages.size != 1)
  for child in children {
    index.keys.extend(child.lowest_key)
    index.key_ends.push(index.keys.size)
    index.pages.extend(child.pages)
    if has_long_child { index.page_ends.push(index.pages.size) }
  }

  index
}

// Returns none past the last child.
pub fn BranchIndex.lowest_key(self, child: Size) -> [u8]? {
  end = try @key_ends.get(child)
  @keys[start_of(@key_ends, child)..end]
}

pub fn BranchIndex.pages_of(self, child: Size) -> [PageId] {
  if @page_ends.is_empty() { return @pages[child..child + 1] }
  @pages[start_of(@page_ends, child)..@page_ends[child]]
}

fn start_of(ends: [Size], child: Size) -> Size {
  if child == 0 { 0 } else { ends[child - 1] }
}

// Returns the last child that starts at or before the key, or else the first.
pub fn BranchIndex.child_for(self, key: Str) -> Size {
  var low: Size = 0, high: Size = @key_ends.size
  while high - low > 1 {
    middle = (low + high) / 2
    is_too_late = key.bytes.less(@keys[@key_ends[middle - 1]..@key_ends[middle]])
    if is_too_late { high = middle } else { low = middle }
  }

  low
}
