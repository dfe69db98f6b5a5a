import codec

const layout = Layout { width: 64, spare: 4, placement: :near_home }

test "a root that's changed or cut short anywhere is refused" {
  free_ids = each<List<IdRow>>([], [IdRow { first: 3, count: 2 }])
  saved = Root { layout, commits: 9, free_ids }.encode()
  expect Root.decode(saved) == Root { layout, commits: 9, free_ids }
  for at in 0..saved.size {
    var changed = copy saved
    changed[at] ^= 1
    expect Root.decode(changed) is none and Root.decode(saved[..at]) is none
  }
}

test "a root with no free ids has the bytes that releases before `repack` gave it" {
  expect codec.hex(Root { layout }.encode())
    == "fedb7b05870000441e4d2fe637da543eb656de020060e000834f3abd4a98fb04c0adfc184060"
}
