# Notes

## Open questions
- **What counts against the budget for extra writes?** The spec doesn't say. Here it's every page
  that a commit writes only because of its moves: each page that's moved, and each page of the map
  that wouldn't have been written otherwise. So one move costs one write or two.
- **Is a slot free in the commit that vacates it?** Here it isn't, since it still holds a page of
  the last committed state. It's free from the next commit on.
- **Where is a new page's home?** Here it's the home of the page beside it in its table. If that
  would eat into the spare slots, the neighborhood's pages are divided, in order, between it and
  vacant neighborhoods. Those that get a new home are strays until later commits move them.

## Rules that must always hold
1. No page of the last committed state is overwritten before the next commit is safe.
2. After a crash, a commit is all there or not there at all, and one that was reported is there.
3. A copy goes in its home neighborhood whenever a slot there is free, and otherwise in the nearest
   neighborhood that has one.
4. Moving a page home never changes any record.
5. Moving pages home never exceeds the commit's budget for extra writes.
6. A read gives exactly what was committed, in key order, or else says that the store is damaged.
