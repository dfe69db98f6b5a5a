// Brings every stray home, with a run of commits that make nothing but moves.
//
// Strays can't keep each other out for good. No home has as many pages as slots, so the homes that
// are waited for can't all be full, and each commit finds room for some stray.
import ./device { Damaged }
import ./pager { Pager, Receipt }
import ./placement { Slot }

// A commit's first move writes the page and its section of the map.
pub const least_budget = 2

pub type BudgetTooSmall {}

// Reports each commit once it's safe, and returns how many pages it has moved. If some strays are
// damaged, it moves all the others that it can before it fails.
pub fn bring_all_home<E>(edit pager: Pager, budget: Size, report: fn(Receipt) fails E) -> Size {
  require not pager.is_in_doubt
  claim if succeeds { pager.map.has_no_strays() }

  // Wherever it stops, its commits have done nothing but bring strays home, within the budget.
  claim before Pager.commit(committer, draft, limit, _) {
    committer.map.is_whole and draft.changes_nothing(committer.map.root.tables) and limit == budget
  }

  // It commits only while there's a stray.
  claim before Pager.commit(committer, _, _, _) { not committer.map.away.is_empty() }

  root = pager.map.root
  if root.layout.placement is :first_free or root.settled_homes is not none { return 0 }

  pager.read_whole_map()
  var moved: Size = 0, damaged = List<Slot>()
  while pager.map.away.size > damaged.size {
    invariant pager.map.is_whole and not pager.is_in_doubt

    if budget < least_budget { fail BudgetTooSmall {} }
    receipt = pager.commit(pager.draft(), budget)
    report(receipt)
    moved += receipt.moves
    damaged.extend(receipt.damaged)

    // It has freed no slot, so the next commit couldn't move anything either.
    if receipt.moves == 0 { break }
  }

  if pager.map.away.is_empty() { return moved }
  fail Damaged.slot(:pages, damaged.first() else panic("only damage keeps a stray from its home"))
}
