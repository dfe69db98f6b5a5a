# Reviews

## 2027-01-09, of 3b7343b
I found no lost data, wrong record or panic. There's one bug of speed, one small one, and four gaps for
the owner to decide, of which the first matters most. Times are from 4 cores.

### What I tried
- 940 random histories of 30 steps against a model, at widths from 2 to 128, with long keys and values.
  They mixed `apply`, `tidy --all` and both kinds of repack with kills, failing and full disks, bad hints
  and a spoiled block of `root`. I compared live slots before and after a commit, and repacks with loads.
- 410 more on stores that four earlier releases had begun, and 430 that ended in damaged or cut files.
- Writers, repacks and scans at the same time, through a link too, and the program piped into itself.
- A script that's partly read, changed or added to, closed standard streams, and odd arguments and text.
- A value of 2.2 GB, 50,000 tables, 200,000 keys of 1,400 bytes, and rewrites of whole large tables.

### Bugs
**1. A commit that rewrites a whole table takes time that grows with the square of its pages.**

    gen() { awk -v r=$1 'BEGIN { for (i = 0; i < 1000000; i++) printf "put a u%08d %02100d\n", i, i + r }'; }
    gen 0 > first; gen 1 > second
    shadow init s --width 8 --spare 2
    shadow apply s first      # 12 s
    shadow apply s second     # 163 s, of which 153 are the program's own processor time

It should take seconds. The same commit takes 16 s (4 of its own) with `--placement first-free`, and this
is the layout of README's example. The result is right, but every other command waits for it. Its own time
for 100,000, 200,000 and 400,000 such records is 1.8, 6.8 and 25 s, or 3.9, 15 and 57 s with
`--width 4 --spare 1`. The default layout grows the same way but hides it longer: 11 s for the million.

**2. A comment that isn't UTF-8 refuses the whole script.**

    printf '# caf\351\nput t k v\n' | shadow apply s

It should commit the put. NOTES.md says that lines which start with `#` are skipped, and asks for UTF-8
only in names and keys. It exits with 2: "line 1: expected put TABLE KEY VALUE, delete TABLE KEY or
commit". Nothing is lost. The model in src/script.tests does the same, so it may be the note that's wrong.

### For the owner to decide
README.md or NOTES.md allows each of these, and I saw each happen.

1. **Should scans that keep overlapping be able to shut out every update?** NOTES.md says that a writer's
   wait has no limit, but not that readers who come later go first. I ran four loops of
   `shadow scan s a | wc -l` on a million records, at 0.1 s a scan. One `put` was still waiting after three
   minutes, when I ended it, and 7,000 scans had gone ahead of it. With three loops, two puts of three were
   still waiting after 40 s. With two, each took under a second. A control center with a few screens could
   do this. The put's only message is to "end the run that has" the lock.
2. **Should a writer's output be able to feed a reader?** These wait forever once the pipe is full, at about
   1,000 commits, and keep everyone else out of the store. README.md warns only of a scan that feeds `put`.

       shadow tidy s --all | while read line; do shadow stats s; done
       shadow apply s script | while read line; do shadow get s t k; done

3. **Should one damaged page of the map stop sound tables for good?** I loaded tables a and b with 20,000
   records each, and changed 4 bytes in slot 0 of `map`, which has only a's pages. A `get` or a small `put`
   on b still worked. But updating 1,000 adjacent records of b, making a new table and `repack s b` all
   exited with 4. Once `map.hints` was lost too, so did a `get` on b. No command repairs it. In the same way,
   one damaged leaf stops `stats` and a whole repack for good, and its records can't be replaced or deleted.
4. **Should `apply` notice lines that are added to its script while it runs?** I added one to a script of
   115 MB while `apply` waited for the store. It left that line out, and exited with 0. NOTES.md promises 3
   for a script that changes, though only before a changed byte is used.

The other gaps that NOTES.md names and that I tried are as it says: a root with only its second copy left,
the private characters, and the release before `repack` on a store with unused ids.
