// The names of pages. A table's page keeps its id when a commit copies it to another slot, so
// nothing that points to it has to change.

pub type PageId = Size

// Some ids in a row.
pub data IdRow { first: PageId, count: Size } where count > 0

// A part of the page map that's saved as one page, by its position in the map.
pub type Section = Size
