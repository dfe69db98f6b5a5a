# Reviews

## 2027-01-09, of 3b7343b
I found no lost data, wrong record or panic. There's one bug of speed, one small one, and four gaps for
the owner to decide, of which the first matters most. Times are from 4 cores.

### What I tried
- 940 random histories of 30 steps against a model, at widths from 2 to 128, with long keys and values.
  They mixed `apply`, `tidy --all` and both kinds of repack with kills, failing and full disks, bad hints
  and a spoiled block of `root`. I compared live slots before and after a commit, and repacks with loads.
- 410 more on stores that four earlier releases had begun, and 430 that ended in damaged or cut files.
- Writers, repacks and scans at the same time, through a link too, and the program piped into itself.
- A script that's partly read, changed or added to, closed standard streams, and odd arguments and text.
- A value of 2.2 GB, 50,000 tables, 200,000 keys of 1,400 bytes, and rewrites of whole large tables.

### Bugs
**1. A commit that rewrites a whole table takes time that grows with the square of its pages.**

    gen() { awk -v r=$1 'BEGIN { for (i = 0; i < 1000000; i++) printf "put a u%08d %02100d\n", i, i + r }'; }
    gen 0 > first; gen 1 > second
    shadow init s --width 8 --spare 2
    shadow apply s first      # 12 s
    shadow apply s second     # 163 s, of which 153 are the program's own processor time

It should take seconds. The same commit takes 16 s (4 of its own) with `--placement first-free`, and this
is the layout of README's example. The result is right, but every other command waits for it. Its own time
for 100,000, 200,000 and 400,000 such records is 1.8, 6.8 and 25 s, or 3.9, 15 and 57 s with
`--width 4 --spare 1`. The default layout grows the same way but hides it longer: 11 s for the million.

**2. A comment that isn't UTF-8 refuses the whole script.**

    printf '# caf\351\nput t k v\n' | shadow apply s

It should commit the put. NOTES.md says that lines which start with `#` are skipped, and asks for UTF-8
only in names and keys. It exits with 2: "line 1: expected put TABLE KEY VALUE, delete TABLE KEY or
commit". Nothing is lost. The model in src/script.tests does the same, so it may be the note that's wrong.

### For the owner to decide
README.md or NOTES.md allows each of these, and I saw each happen.

1. **Should scans that keep overlapping be able to shut out every update?** NOTES.md says that a writer's
   wait has no limit, but not that readers who come later go first. I ran four loops of
   `shadow scan s a | wc -l` on a million records, at 0.1 s a scan. One `put` was still waiting after three
   minutes, when I ended it, and 7,000 scans had gone ahead of it. With three loops, two puts of three were
   still waiting after 40 s. With two, each took under a second. A control center with a few screens could
   do this. The put's only message is to "end the run that has" the lock.
2. **Should a writer's output be able to feed a reader?** These wait forever once the pipe is full, at about
   1,000 commits, and keep everyone else out of the store. README.md warns only of a scan that feeds `put`.

       shadow tidy s --all | while read line; do shadow stats s; done
       shadow apply s script | while read line; do shadow get s t k; done

3. **Should one damaged page of the map stop sound tables for good?** I loaded tables a and b with 20,000
   records each, and changed 4 bytes in slot 0 of `map`, which has only a's pages. A `get` or a small `put`
   on b still worked. But updating 1,000 adjacent records of b, making a new table and `repack s b` all
   exited with 4. Once `map.hints` was lost too, so did a `get` on b. No command repairs it. In the same way,
   one damaged leaf stops `stats` and a whole repack for good, and its records can't be replaced or deleted.
4. **Should `apply` notice lines that are added to its script while it runs?** I added one to a script of
   115 MB while `apply` waited for the store. It left that line out, and exited with 0. NOTES.md promises 3
   for a script that changes, though only before a changed byte is used.

The other gaps that NOTES.md names and that I tried are as it says: a root with only its second copy left,
the private characters, and the release before `repack` on a store with unused ids.

## 2027-01-09, of 403cc09
The code is the same as above, and I looked where that review didn't. I found no lost data, wrong record
or panic either. There are four more bugs, all of time, space or memory, and two gaps for the owner.

### What I tried
- Power losses, replayed from the built program's own system calls. I made 49,000 stores in which only
  some sectors of the unsynced writes had landed, from 350 histories of `apply`, `tidy --all` and repacks
  with kills between them. Each gave the last reported commit or the one under way. No real power was cut.
- 460 histories of long scripts against a model: sorted loads of 1 to 17 tables, ones that just fail to be
  sorted loads, line ends at the edges of chunks, CRLF, repeated keys, and a wrong line's number. Repacks,
  spoiled hints and scans of ranges came between them.
- `simulate` at its edges and against README's figures, 12,000 damaged strays, and 60 nights of repacks.
- Signals, low limits on files, full output, input that breaks off, odd paths, and a store inside another.
- Doubling the size of several workloads, to see how their time and memory grow.

### Bugs
**1. Puts in falling key order after a value of over a page each rewrite that value, and each take a page.**

    shadow init s
    { printf 'put t diagram '; head -c 50000000 /dev/zero | tr '\0' x; echo; } | shadow apply s
    seq -f $'put t event-%04g v\ncommit' 1000 -1 1 | shadow apply s    # 81 s, and copies=12215 for one put

It should take under a second. It takes 0.35 s in rising order, and 0.15 s in falling order without the
diagram. A value of just 5,000 bytes is enough to waste the space: the table ends with 1,015 pages and a
distance of 4,684, against 11 and 19 in rising order. A repack gives the pages back.

**2. A sorted load takes four times its script's size in memory, if small tables are mixed with a large one.**

    awk 'BEGIN { for (i = 0; i < 8000000; i++) { printf "put readings u%08d %0100d\n", i, i
      if (i % 20000 == 0) for (t = 0; t < 8; t++) printf "put alarm%d u%08d tripped\n", t, i } }' > script
    shadow init s
    shadow apply s script    # 3.9 GB, on 4 cores, for a script of 1 GB

README.md says that a long commit of puts in new tables, in key order, is made straight from its script,
and isn't kept in memory. The same lines take 43 MB if they're grouped by table, and 1 GB from a pipe.

**3. A load or a repack of long keys takes time that grows with the square of the records.**

    awk 'BEGIN { for (i = 0; i < 1000000; i++) printf "put a %08d%01400d v\n", i, 0 }' > script
    shadow init s
    shadow apply s script    # 157 s
    shadow repack s          # 121 s, though it has nothing to do, and others wait for it

Both should take seconds: `stats` reads all of that store in 2 s, and with the 1,400 bytes in the values they
take 3 s and 2 s. The load takes 1.3, 4.3 and 17 s for 100,000, 200,000 and 400,000 records. With keys of
200 bytes and values of 2,100, a million take 33 s to load and 31 s to repack, so it isn't only extreme keys.

**4. Growing a table into the room that an earlier one has left takes time in the square of that room.**

    gen() { awk -v t=$1 'BEGIN { for (i = 0; i < 1000000; i++) printf "put %s u%08d %02100d\n", t, i, i }'; }
    shadow init s --width 4 --spare 1
    gen a | shadow apply s
    shadow put s b a v
    gen a | awk '{ print "delete a", $3 }' | shadow apply s
    gen b > script; shadow apply s script    # 124 s, of which 117 are the program's own

It should take the 10 s that it does if `a` was never there. Nothing spills, unlike in the last review's
first bug. With `--width 8 --spare 2` it's 36 s against 8, and the default layout hides it at this size.

### For the owner to decide
1. **Should a block that the disk can't read count as damage?** A bad sector usually gives an error, and
   not wrong bytes. README.md takes that for a failing disk, as you asked, so the rules on damage don't
   help. I made single reads fail with EIO, by `strace -e inject`, in README's example after its `show`.
   - If the first block of `root` can't be read, `get`, `stats` and `put` all exit with 3, though both
     copies of the root are whole. No command mends it.
   - If the stray in slot 14 can't be read, `put grid breakers b17 closed` exits with 3 every time, though
     `breakers` is sound. `--budget 0` gets past it, but the message names neither that nor the slot.
   - If `map.hints` can't be read, `get` and `put` exit with 3, though it's only a guess.
2. **Should a table that grows into room below it scan as fast as any other?** After bug 4's commands in
   the default layout, `b` has no strays and a distance of 3,092,141, against 1,150,585 if `a` was never
   there. Its keys all came in order, which README's "When to repack" doesn't give as a cause.
