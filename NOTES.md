# Notes

## Rules that must always hold
1. No page of the last committed state is overwritten or cut off its file before the next commit is safe,
   even by a repack.
2. After a crash, a commit is all there or not there at all, and one that was reported is there.
3. A copy goes in its home neighborhood whenever a slot there is free, and otherwise in the nearest
   neighborhood that has one. A repacked page's home is wherever its commit puts it.
4. Neither moving pages home nor repacking ever changes, loses or adds a record, wherever it's interrupted.
5. Moving pages home never exceeds the commit's budget for extra writes.
6. A read gives exactly one commit's records, in key order, or else says that the store is damaged.
7. Part of a `put` or `delete` line is never taken for the whole.
8. A damaged page is never moved, overwritten or passed off as sound, and never fails a commit that
   only wanted to move it.
9. No single damaged block of `root` loses a reported commit, and no damage gives an earlier one.
10. Repacking one table never moves or rewrites another's pages, even if it then takes more pages than its
    load would, within README.md's limit. A repack of the whole store always matches a load.
11. `tidy --all` succeeds only if no stray is left, and fails rather than break rule 5 or 8. Wherever it's
    interrupted, it never changes a page's home, or moves a page that's at home.
12. Short reads never shut out a writer, and a stream of writers never shuts out a reader.

## Other rules

### Records and scripts
- A table's name and a key are each one word of UTF-8, and a value is one line, which may be empty.
  None may have an ASCII control character, apart from tabs in a value. None has a limit on its size.
- The private characters U+10FE80 to U+10FEFF are refused in an argument, though not in a script.
- Keys are ordered by their bytes, and `--from` and `--to` include their ends.
- A table exists while it has a record. A scan of any other name prints nothing, and succeeds.
- A script's words are separated by one space. Blank lines, and those that start with `#`, are skipped.
- A last line with no line feed is said to lack its line end if it's any start of a `put` or a
  `delete`, even `pu`.
- A script's file of over 1 MiB is read again rather than held, so it mustn't change while it's
  applied. If a byte that it had is changed or cut off, `apply` stops with exit code 3 before it uses
  that byte, and the commits that it has reported stay.

### Commits
- If a commit changes a key twice, the last change counts. One that changes nothing is still a
  commit, and still moves strays.
- A commit that fails or is killed before its report may have happened. If it did, a power loss, or
  the loss of both copies of its root, can still undo it, until the next writer opens the store.
- A command keeps to the store that it has locked, even if that's then renamed or replaced. A store
  may be reached through a link, but none of its four files may be one.
- A jump of the clock can upset the turns at the lock, and nothing else.

### Where pages go
- A move costs 1 of the budget, or 2 if its page of the map wouldn't have been written otherwise.
- A slot that a commit vacates is free from the next commit on.
- A new page's home is that of the page beside it in its table. If that would eat into the spare
  slots, the neighborhood's pages are divided, in order, between it and vacant neighborhoods. Those
  that get a new home are strays until later commits move them.
- Of two equally near neighborhoods, a spill takes the later. The farthest strays move first.
- Each table has neighborhoods of its own, so it takes at least one.
- A page is freed when its last record goes, and a neighborhood is vacant when its last page goes.
  Only a repack merges either before that. Each commit starts by cutting unused neighborhoods off the
  file's end.
- A put that falls between a record of over a page and the next leaf is *handed over* to that leaf, if the
  put and the leaf each take at most half as many pages as the record does. Otherwise, as at the table's
  end, it rewrites that record.
- A table's tree needs twice the puts for each level that it gains, whatever the keys and their order.
- A first-free store has no strays, and moves nothing.

### Damage
- A command only notices damage in the pages that it reads, of the tables or of the map. `stats` and
  `show` read them all. A commit reads a stray only when its turn has come, its home has room and the
  budget would pay for it. Nothing repairs a damaged page or deletes its records.
- The file `root` has a header, two copies of the root and two seals. Damage to one of the five isn't
  reported. Cutting off the last block counts as such damage.
- If only the root's second copy is left, the store is called damaged, as that may be an earlier root
  that the half-sealing release left. Until the next writer, both seals count as lost if a power loss tore
  them, or if a release that saved a new `root` without a seal died just after it had done so.

### Tidying and repacking
- `tidy --all` makes the commits that repeating `tidy` would, and the budget is for each of them. It only
  makes one that moves nothing if damage is in its way, and that's its last. With no strays it succeeds
  whatever the budget, and reads no map if the store is first-free or its root says that there are none.
- A repack makes up to three commits. If pages are in the way of its tables' place, the first puts the
  packed tables in the lowest other row that's free. The next puts them in place, and the last cuts the
  file. An interruption can leave them in that other row, or leave the file long.
- A repack gives its pages the lowest ids that no other table has, which keeps `map.hints` from growing.
  So it may rewrite a table whose figures stay the same. Later commits take the 256 longest rows of ids
  that it left unused, except for the leaves of a sorted load of a new table.
- A repack's `slots` starts from the real size of `pages`, and counts part of a slot as a whole one.
- A repack refuses a first-free store before it looks for the table, and looks for the table before it
  reads the map. Like any writer, it first mends `root` and makes a missing `map.hints`, even if it
  then fails or has nothing to do.

### Older releases
Their stores all open. Here and in the code, each is named by what sets it apart.
- *The bare-root release* kept just one copy of the root, with no header or seals. Its store stays so until
  the next commit, after which that release calls it damaged.
- *The half-sealing release* wrote only one of the two seals, and left the earlier root in the other's place.
- *Releases before shallow trees* could make a tree deep and uneven. It stays so until it's repacked.
- *Releases before `repack`* call a store damaged while any ids that a repack left unused remain. Only a
  repack of one table leaves any, and one of the whole store leaves none.
- *Releases before turns* take the same lock, so they're safe beside this one, but don't wait their turn.
- *Releases before handovers* may call a store damaged in `stats`, `show` and `repack`, from the time that
  a put is handed over until a repack. Their other commands still work.
