// A search for the nearest neighborhood that has room. It remembers the row that it has found none
// in, and the next search goes on from that row's ends if it starts within it. So searches that
// start in rising order don't go over the same neighborhoods again and again.
import ./placement { Neighborhood }

pub data Search { start: Neighborhood = 0, end: Neighborhood = 0 }

pub fn Search.start_at(edit self, home: Neighborhood) {
  if not (@start <= home <= @end) { self = Search { start: home, end: home } }
}

// The nearest neighborhood outside the row. A tie goes to the later, which a scan is heading for
// anyway.
pub fn Search.next(self, home: Neighborhood) -> Neighborhood {
  if @start == 0 or @end - home <= home - (@start - 1) { @end } else { @start - 1 }
}

// Adds the neighborhood at either end of the row.
pub fn Search.pass(edit self, near: Neighborhood) {
  if near == @end { @end += 1 } else { @start -= 1 }
}

// This has to be called when a neighborhood may have room again.
pub fn Search.forget(edit self, near: Neighborhood) {
  if @start <= near < @end { @end = near }
}
