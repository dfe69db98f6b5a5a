// Prints a scan, on all cores if it's long. One core at a time walks the upper branches and hands
// out the lowest ones, any core makes the lines of a branch's leaves, and the lines are printed in
// order. Whatever is unusual, such as damage or a node of several pages, is left to the plain scan.
import cores
import io
import ./device { Device, Location, checksum, page_size }
import ./leaf_lines { slack }
import ./node { Node, StoredNode }
import ./page_ids { PageId }
import ./page_map { Finder }
import ./pager { Pager }
import ./tables { KeyRange }

// Starting the other cores takes about as long as printing this many branches does.
const branches_on_one_core = 3

pub fn print_records(take pager: Pager, name: Str, range: KeyRange) {
  // Tables are read unchecked only into a `Lines`, and nothing else is printed.
  claim never uses Device.peek except [Device.peek_page, Lines.add_leaves]
  claim never uses Stdout except [Lines.print]

  top = copy pager.map.root.tables.get(name) else return
  var walk = Walk { pager, levels: [Level { nodes: [top] }] }
  for _ in 0..branches_on_one_core {
    node = walk.next(range) else return
    lines_under(walk.pager, node, range).print(edit walk.pager, range)
  }

  var reader = walk.pager.open_again(), printer = walk.pager.open_again()
  if walk.pager.map.is_whole { reader.read_whole_map() }  // The hints have failed the walk.
  _ = cores.fold_stream(
    walk,
    (edit source) => source.next(range),
    :in_order,
    printer,
    (take node) => lines_under(reader, node, range),
    (edit own, take lines) => lines.print(edit own, range),
  )
}

type Walk { pager: Pager, levels: List<Level> }

// The children of a branch that are still to be visited, last first. If one of them is just above
// the leaves, the rest nearly always are.
type Level { nodes: List<List<PageId>>, is_lowest: Bool = false }

fn Walk.next(edit self, range: KeyRange) -> List<PageId>? {
  loop {
    edit level = try @levels.last()
    node = level.nodes.pop() else {
      _ = @levels.pop()
      continue
    }

    if level.is_lowest { return node }
    children = children_of(edit @pager, node, range) else return node
    if children.last() is some(first) and children_of(edit @pager, first, range) is none {
      level.is_lowest = true
      return node
    }

    @levels.push(Level { nodes: children })
  }
}

// Returns them last first, or none for a leaf.
fn children_of(edit pager: Pager, node: [PageId], range: KeyRange) -> List<List<PageId>>? {
  stored = StoredNode.read(edit pager, node)
  :branch(children) = stored.decode() else return none
  range.last_first(children)
}

// The lines of a node's first leaves, and the nodes after those, last first, for the plain scan.
type Lines {
  text: Text = "",
  rest: List<List<PageId>>,
  leaves: ProofOnly<List<List<u8>>> = proof_only([]),
  locations: ProofOnly<List<Location>> = proof_only([]),
  range: ProofOnly<KeyRange>,
}
  // The text is the lines of pages that have matched their checksums, and nothing else.
  claim @text.bytes == @leaves.flat_map(leaf => leaf_lines.lines_of(leaf, @range))
  claim @leaves.size <= @locations.size and every i, leaf in @leaves {
    leaf.size == page_size and checksum(leaf) == @locations[i].checksum
  }

fn lines_under(pager: Pager, node: [PageId], range: KeyRange) -> Lines {
  claim result.range == range

  // Each of the node's leaves is either in the text, with the map's checksum for it, or left over.
  claim (result.leaves.is_empty() and result.rest == [node])
    or any locate_leaves(_, _, leaves) returned locations {
      result.locations == locations
        and result.leaves.size <= leaves.size
        and result.rest == leaves[..leaves.size - result.leaves.size]
    }

  var finder = Finder {}
  leaves = peek_at_children(pager, edit finder, node, range)
    else return Lines { rest: [node], range: proof_only(range) }
  locations = locate_leaves(pager, edit finder, leaves)
  var lines = Lines { rest: leaves, locations: proof_only(locations), range: proof_only(range) }
  lines.add_leaves(pager, locations, range)
  lines
}

// Takes them last first, and stops at one that has several pages or can't be found.
fn locate_leaves(pager: Pager, edit finder: Finder, leaves: [List<PageId>]) -> List<Location> {
  claim result.size <= leaves.size and every i, location in result {
    leaves[leaves.size - 1 - i] is [page] and was_found(page, location)
  }

  var locations = List<Location>()
  locations.reserve(leaves.size)
  while locations.size < leaves.size {
    [page] = leaves[leaves.size - 1 - locations.size] else break
    locations.push(finder.find(pager.map, pager.device, page) else break)
  }

  locations
}

spec fn was_found(page: PageId, location: Location) -> Bool {
  any Finder.find(_, _, _, wanted) returned found { wanted == page and found == location }
}

fn peek_at_children(
  pager: Pager,
  edit finder: Finder,
  node: [PageId],
  range: KeyRange,
) -> List<List<PageId>>? {
  [page] = node else return none
  contents = try pager.device.peek_page(:pages, try finder.find(pager.map, pager.device, page))
  :branch(children) = try Node.decode(contents) else return none
  range.last_first(children)
}

// Moves leaves from `rest` to `text` for as long as it can, with one read for each neighborhood.
fn Lines.add_leaves(edit self, pager: Pager, locations: [Location], range: KeyRange) {
  proved require @leaves.is_empty() and @locations == locations and @range == range
  proved require locations.size <= @rest.size
  claim @locations == locations and @range == range
  claim @rest == (old @rest)[..old @rest.size - @leaves.size]

  width = pager.map.root.layout.width
  var slots = List<u8>(), lines = [u8(0); page_size + slack], left = locations
  @text.reserve(locations.size * page_size)
  while left.first() is some(next) {
    invariant left == locations[@leaves.size..]

    near = left[..left.find_where(each => each.slot / width != next.slot / width) else left.size]
    var first = next.slot, last = next.slot
    for location in near {
      (first, last) = (min(first, location.slot), max(last, location.slot))
    }

    size = (last + 1 - first) * page_size
    slots.grow_to(size + slack, 0)
    if not pager.device.peek(:pages, first, edit slots[..size]) { return }

    for i, location in near {
      invariant @leaves.size == locations.size - left.size + i

      page = slots[(location.slot - first) * page_size..][..page_size + slack]
      if checksum(page[..page_size]) != location.checksum { return }
      end = leaf_lines.write_lines(page, range, edit lines) else return
      @text.add(lines[..end].utf8() else return)
      @leaves = proof_only(@leaves + [page[..page_size]])
      _ = @rest.pop()
    }

    left = left[near.size..]
  }
}

fn Lines.print(take self, edit pager: Pager, range: KeyRange) {
  io.with_stdout(add => {
    add(@text)
    tables.scan_nodes(edit pager, @rest, range, record => add("{record.key} {record.value}\n"))
  })
}
