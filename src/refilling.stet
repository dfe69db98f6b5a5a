// Cuts a table's records into the leaves that a load would make, and holds only a few at a time.
import ./device { Device, Location }
import ./node { HeldRecord, Node, Record, Splitter, StoredNode, held }
import ./page_map { PageMap }
import ./survey { TableSurvey }

pub data Leaf { first_key: Text, contents: List<u8> }

// It keeps the old leaves' locations, so it can go on while a commit changes the map.
pub type Refill {
  locations: List<Location>,   // of the old tree's pages, in the order of a scan
  unread: List<(Size, Size)>,  // where its leaves are among those, last first
  cutter: Cutter,
}

pub fn Refill.new(map: PageMap, found: TableSurvey) -> Refill {
  Refill {
    locations: found.pages.map(page => map.location_of(page)),
    unread: found.leaves.reversed(),
    cutter: Cutter { splitter: Splitter(found.weight, 1) },
  }
}

// Returns none after the last leaf.
pub fn Refill.next(edit self, edit device: Device) -> Leaf? {
  // A run is complete once the next has started.
  while @cutter.runs.size < 2 and @unread.pop() is some((start, end)) {
    stored = StoredNode.read_at(edit device, @locations[start..end])
    :leaf(records) = stored.decode() else fail stored.damage()
    @cutter.add(records)
  }

  run = try @cutter.take_run()
  leaf = Node.leaf(run.map(each => each.record()))
  Leaf { first_key: leaf.first_key(), contents: leaf.encode() }
}

// The records that have been read, and how many of them each new leaf gets.
type Cutter { splitter: Splitter, records: List<HeldRecord> = [], runs: List<Size> = [] }
  claim @runs.sum() == @records.size

fn Cutter.add(edit self, records: [Record]) {
  // Each record is added once, as it is, and in its turn.
  claim @records == old @records + records.map(held)

  for record in records {
    if @splitter.starts_run(record.weight()) { @runs.push(0) }
    @runs[@runs.size - 1] += 1
    @records.push(held(record))
  }
}

fn Cutter.take_run(edit self) -> List<HeldRecord>? {
  claim if result is none { @records.is_empty() }
  claim (result else []) + @records == old @records

  if @runs.is_empty() { return none }
  rest = @records.split_off(@runs.remove(0))
  replace(edit @records, rest)
}
