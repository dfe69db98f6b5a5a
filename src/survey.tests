import system { FakeDisk }
import ./node { Child, Node, Record }
import ./simulated_store { empty_store }

with Fs, Disk, FileInfo, FileControl = FakeDisk.new()

type Flaw =
  | sound
  | key_in_gap
  | keys_out_of_order
  | key_too_high
  | key_too_low
  | shared_page
  | lost_page

test "a survey finds flaws that checksums can't" {
  flaw = each(Flaw.all)
  var pager = empty_store()
  var draft = pager.draft()
  left = Node.leaf([Record { key: "b", value: "" }]).save(edit draft, [], :apart)
  key = if flaw is :keys_out_of_order { "a" } else { "c" }
  var right = Node.leaf([Record { key, value: "" }]).save(edit draft, [], :after(left.pages[0]))
  if flaw is :key_too_high { right.lowest_key = "d" }
  if flaw is :key_too_low { right.lowest_key = "b" }
  if flaw is :key_in_gap { right.lowest_key = "bb" }
  draft.tables["t"] = Node.branch([left, right]).save(edit draft, [], :before(left.pages[0])).pages
  if flaw is :shared_page { draft.tables["u"] = right.pages }
  if flaw is :lost_page { _ = draft.add(:apart, []) }
  _ = pager.commit(draft, 0)

  match flaw {
    :sound | :key_in_gap => expect survey(edit pager) == [
      TableSurvey { name: "t", records: 2, weight: 14, pages: [2, 0, 1], leaves: [(1, 2), (2, 3)] },
    ]
    :lost_page => expect survey(edit pager) fails Damaged.lost_pages
    :keys_out_of_order | :key_too_high | :key_too_low | :shared_page =>
      expect survey(edit pager) fails Damaged.slot(:pages, 2)
  }
}
