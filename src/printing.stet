// Prints a scan, on all cores if it's long. One core at a time walks the upper branches and hands
// out the lowest ones, any core makes the lines of a branch's leaves, and the lines are printed in
// order. Whatever is unusual, such as damage or a node of several pages, is left to the plain scan.
import cores
import io
import ./device { Damaged, Location, checksum, page_size }
import ./homecoming { PageId }
import ./leaf_lines { slack }
import ./node { Node, StoredNode }
import ./page_map { Finder }
import ./pager { Pager }
import ./tables { KeyRange }

// Starting the other cores takes about as long as printing this many branches does.
const branches_on_one_core = 3

// `open` has to give the same state each time, as it does while a reader has the store locked.
pub fn print_records(open: fn() -> Pager fails io.Error | Damaged, name: Str, range: KeyRange) {
  var pager = open()
  top = copy pager.map.root.tables.get(name) else return
  var walk = Walk { pager, levels: [Level { nodes: [top] }] }
  for _ in 0..branches_on_one_core {
    node = walk.next(range) else return
    lines_under(walk.pager, node, range).print(edit walk.pager, range)
  }

  var reader = open()
  if walk.pager.map.is_whole { reader.read_whole_map() }  // The hints have failed the walk.
  _ = cores.fold_stream(
    walk,
    (edit source) => source.next(range),
    :in_order,
    open(),
    (take node) => lines_under(reader, node, range),
    (edit printer, take lines) => lines.print(edit printer, range),
  )
}

type Walk { pager: Pager, levels: List<Level> }

// The children of a branch that are still to be visited, last first. If one of them is just above
// the leaves, the rest nearly always are.
type Level { nodes: List<List<PageId>>, is_lowest: Bool = false }

fn Walk.next(edit self, range: KeyRange) -> List<PageId>? {
  loop {
    edit level = try @levels.last()
    node = level.nodes.pop() else {
      _ = @levels.pop()
      continue
    }

    if level.is_lowest { return node }
    children = children_of(edit @pager, node, range) else return node
    if children.last() is some(first) and children_of(edit @pager, first, range) is none {
      level.is_lowest = true
      return node
    }

    @levels.push(Level { nodes: children })
  }
}

// Returns them last first, or none for a leaf.
fn children_of(edit pager: Pager, node: [PageId], range: KeyRange) -> List<List<PageId>>? {
  stored = StoredNode.read(edit pager, node)
  :branch(children) = stored.decode() else return none
  range.last_first(children)
}

// The lines of a node's first leaves, and the nodes after those, last first, for the plain scan.
type Lines { text: Text = "", rest: List<List<PageId>> }

fn lines_under(pager: Pager, node: [PageId], range: KeyRange) -> Lines {
  var finder = Finder {}
  leaves = peek_at_children(pager, edit finder, node, range) else return Lines { rest: [node] }

  var locations = List<Location>()
  locations.reserve(leaves.size)
  for leaf in reverse leaves {
    [page] = leaf else break
    locations.push(finder.find(pager.map, pager.device, page) else break)
  }

  var lines = Lines { rest: leaves }
  lines.add_leaves(pager, locations, range)
  lines
}

fn peek_at_children(
  pager: Pager,
  edit finder: Finder,
  node: [PageId],
  range: KeyRange,
) -> List<List<PageId>>? {
  [page] = node else return none
  contents = try pager.device.peek_page(:pages, try finder.find(pager.map, pager.device, page))
  :branch(children) = try Node.decode(contents) else return none
  range.last_first(children)
}

// Moves leaves from `rest` to `text` for as long as it can, with one read for each neighborhood.
fn Lines.add_leaves(edit self, pager: Pager, locations: [Location], range: KeyRange) {
  width = pager.map.root.layout.width
  var slots = List<u8>(), lines = [u8(0); page_size + slack]
  @text.reserve(locations.size * page_size)
  for near in locations.chunks_by(location => location.slot / width) {
    var first = near[0].slot, last = near[0].slot
    for location in near {
      (first, last) = (min(first, location.slot), max(last, location.slot))
    }

    size = (last + 1 - first) * page_size
    slots.grow_to(size + slack, 0)
    if not pager.device.peek(:pages, first, edit slots[..size]) { return }

    for location in near {
      page = slots[(location.slot - first) * page_size..][..page_size + slack]
      if checksum(page[..page_size]) != location.checksum { return }
      end = leaf_lines.write_lines(page, range, edit lines) else return
      @text.add(lines[..end].utf8() else return)
      _ = @rest.pop()
    }
  }
}

fn Lines.print(take self, edit pager: Pager, range: KeyRange) {
  io.with_stdout(add => {
    add(@text)
    tables.scan_nodes(edit pager, @rest, range, record => add("{record.key} {record.value}\n"))
  })
}
