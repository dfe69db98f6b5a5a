# Notes

## Open questions
1. Should falling puts after a record that *nearly* fills a page share the next page too? The ticket only
   names values of over a page, and keeps all other receipts, so I left them. After a value of 4,050 bytes,
   each such put still takes a page of its own until a repack. It's quick, as it only rewrites one page.

## Rules that must always hold
1. No page of the last committed state is overwritten before the next commit is safe.
2. After a crash, a commit is all there or not there at all, and one that was reported is there.
3. A copy goes in its home neighborhood whenever a slot there is free, and otherwise in the nearest
   neighborhood that has one. A repacked page's home is wherever its commit puts it.
4. Moving a page home never changes any record.
5. Moving pages home never exceeds the commit's budget for extra writes.
6. A read gives exactly what was committed, in key order, or else says that the store is damaged.
7. Part of a `put` or `delete` line is never taken for the whole.
8. A damaged page is never moved, overwritten or passed off as sound, and never fails a commit that
   only wanted to move it.
9. No single damaged block of `root` loses a reported commit, and no damage gives an earlier one.
10. A repack never changes, loses or adds a record, wherever it's interrupted.
11. Repacking one table never moves or rewrites another's pages.
12. A repack overwrites or cuts off no page of the last committed state.
13. A table that's repacked alone takes a page more than its load for a branch that its page ids don't
    fit in, rather than rewrite another table. That's a page for each such branch, within README.md's
    limit. A repack of the whole store always matches a load.
14. When `tidy --all` succeeds, no stray is left.
15. `tidy --all` never changes a record or a page's home, or moves a page that's at home, wherever it's
    interrupted.
16. `tidy --all` fails rather than break rule 5 or 8. With strays and a budget of 0 or 1, it exits with 2
    and makes no commit. With damaged strays, it moves all the others that it can, and then exits with 4.
17. Short reads never shut out a writer, and a stream of writers never shuts out a reader.
18. A read sees just one commit's records.

## Other rules
- A table's name and a key are each one word of UTF-8, and a value is one line, which may be empty.
  None may have an ASCII control character, apart from tabs in a value. None has a limit on its size.
- The private characters U+10FE80 to U+10FEFF are refused in an argument, though not in a script.
- Keys are ordered by their bytes, and `--from` and `--to` include their ends.
- A table exists while it has a record. A scan of any other name prints nothing, and succeeds.
- A script's words are separated by one space. Blank lines, and those that start with `#`, are
  skipped. If any line is wrong, none of the script's commits is made.
- A last line with no line feed is said to lack its line end if it's any start of a `put` or a
  `delete`, even `pu`. Any other wrong line gets the usual message.
- A script's file of over 1 MiB is read again rather than held, so it mustn't change while it's
  applied. If a byte that it had is changed or cut off, `apply` stops with exit code 3 before it uses
  that byte, and the commits that it has reported stay.
- If a commit changes a key twice, the last change counts. One that changes nothing is still a
  commit, and still moves strays.
- A commit that fails or is killed before its report may have happened. If it did, a power loss, or
  the loss of both copies of its root, can still undo it, until the next writer opens the store.
- An earlier release takes the same lock, so it's safe beside this one, but it doesn't wait its turn. A
  jump of the clock can upset the turns too, and nothing else.
- A command keeps to the store that it has locked, even if that's then renamed or replaced. A store
  may be reached through a link, but none of its four files may be one.
- The budget counts every page that a commit writes only because of its moves: each page that's
  moved, and each page of the map that wouldn't have been written otherwise. So a move costs 1 or 2.
- A slot that a commit vacates is free from the next commit on.
- A new page's home is that of the page beside it in its table. If that would eat into the spare
  slots, the neighborhood's pages are divided, in order, between it and vacant neighborhoods. Those
  that get a new home are strays until later commits move them.
- Of two equally near neighborhoods, a spill takes the later. The farthest strays move first.
- Each table has neighborhoods of its own, so it takes at least one.
- A page is freed when its last record goes, and a neighborhood is vacant when its last page goes.
  Only a repack merges either before that. Each commit starts by cutting unused neighborhoods off the
  file's end.
- A put that falls between a record of over a page and the next leaf goes to that leaf, and leaves the
  large record unwritten, if the put and the leaf each take at most half as many pages as it does. Otherwise,
  as at the table's end, it rewrites that record.
- After such a put, and until a repack, an earlier release may call the store damaged in `stats`, `show`
  and `repack`. Its other commands still work.
- A table's tree needs twice the puts for each level that it gains, whatever the keys and their order.
  One that an earlier release made deep stays so until it's repacked.
- A command only notices damage in the pages that it reads, of the tables or of the map. `stats` and
  `show` read them all. A commit reads a stray only when its turn has come, its home has room and the
  budget would pay for it. Nothing repairs a damaged page or deletes its records.
- The file `root` has a header, two copies of the root and two seals. Damage to one of the five does no
  harm, and isn't reported, and nor does cutting off the last block. The next writer mends it.
- If only the root's second copy is left, the store is called damaged, as that may be an earlier root
  that an older release left. Until the next writer, the seals count as lost if a power loss tore
  them, or if the last release died just after saving `root` afresh.
- A store from the first release opens, but after its next commit that release calls it damaged.
  Until that commit, its root has only one copy.
- A first-free store has no strays, and moves nothing.
- `tidy --all` makes the commits that repeating `tidy` would, and the budget is for each of them. It only
  makes one that moves nothing if damage is in its way, and that's its last. With no strays it succeeds
  whatever the budget, and reads no map if the store is first-free or its root says that there are none.
- A repack makes up to three commits. If pages are in the way of its tables' place, the first puts the
  packed tables in the lowest other row that's free. The next puts them in place, and the last cuts the
  file. An interruption can leave them in that other row, or leave the file long.
- A repack gives its pages the lowest ids that no other table has, which keeps `map.hints` from growing.
  So it may rewrite a table whose figures stay the same. Later commits take the 256 longest rows of ids
  that it left unused, except for the leaves of a sorted load of a new table.
- While any of those ids are left, the release before `repack` calls the store damaged. Only a repack of
  one table leaves any, and one of the whole store leaves none.
- A repack's `slots` starts from the real size of `pages`, and counts part of a slot as a whole one.
- A repack refuses a first-free store before it looks for the table, and looks for the table before it
  reads the map. Like any writer, it first mends `root` and makes a missing `map.hints`, even if it
  then fails or has nothing to do.
