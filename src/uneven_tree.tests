// Releases before shallow trees left some whose leaves are at different depths. This makes one.
import sim
import ./homes { Position }
import ./node { Child, Node, Record }
import ./pager { Pager }

// Commits a new table that has a leaf for each record. There has to be one at least.
pub fn commit_table(edit pager: Pager, name: Str, records: [Record]) {
  var draft = pager.draft(), nodes = List<Child>(), position = Position.apart
  for record in records {
    leaf = Node.leaf([record]).save(edit draft, [], position)
    position = :after(leaf.pages[leaf.pages.size - 1])
    nodes.push(leaf)
  }

  while nodes.size > 1 {
    start = Sim.below(nodes.size - 1)
    end = min(start + 2 + Sim.below(4), nodes.size)
    nodes[start] =
      Node.branch(copy nodes[start..end]).save(edit draft, [], :before(nodes[start].pages[0]))
    nodes.remove_range(start + 1, end)
  }

  draft.tables[name] = nodes[0].pages
  _ = pager.commit(draft, 0)
}
