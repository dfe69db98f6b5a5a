// Makes new tables from a commit's sorted puts, without holding their records or their leaves. One
// pass over the script finds where the leaves end. Once they all have slots, another makes their
// pages, a few at a time. The result is just what `tables.commit` would have made, except that the
// leaves don't take ids that a repack has freed.
import cores
import ./draft { Draft }
import ./node { Child, HeldRecord, Node, Record, Splitter, held }
import ./page_ids { PageId }
import ./pager { Pager, Receipt }
import ./runs { Run, Runs }
import ./script { Lines }
import ./script_text { ScriptText }
import ./tables

// How many leaves a core makes at a time.
const leaves_per_job = 16

// A table's leaves have ids in a row. `bounds` has where each starts in the script, and where the
// last ends.
type Leaves { table: Text, first_page: PageId, bounds: List<Size> }

// A script, and some of the offsets at which its lines start, in order.
pub data Source { text: read ScriptText, line_starts: [Size] }

// Where to cut some whole lines, so that each piece is small enough to hold. It skips the first
// place that it could cut, so that a short stretch stays whole.
fn Source.cuts(self, start: Size, end: Size) -> [Size] {
  first = @line_starts.partition_point(at => at <= start)
  within = @line_starts[first..@line_starts.partition_point(at => at < end)]
  within[min(1, within.size)..]
}

fn Source.pieces(self, start: Size, end: Size) -> List<(Size, Size)> {
  edges = [start] + @cuts(start, end) + [end]
  List.filled_by(edges.size - 1, i => (edges[i], edges[i + 1]))
}

fn Source.is_one_piece(self, start: Size, end: Size) -> Bool { @cuts(start, end).is_empty() }

// Whether `load` can make the commit that has these runs.
pub fn suits(pager: Pager, runs: Runs) -> Bool {
  not runs.by_table.is_empty()
    and not runs.by_table.any((name, _) => pager.map.root.tables.has(name))
}

pub fn load(edit pager: Pager, source: Source, runs: Runs, budget: Size) -> Receipt {
  require suits(pager, runs)

  var draft = pager.draft(), planned = List<Leaves>()
  for name in runs.by_table.keys().sorted() {
    planned.push(plan_table(edit draft, source, name, runs.by_table[name]))
  }

  pager.commit(draft, budget, pages => {
    jobs = jobs_for(source, planned, pages)
    var contents = List<List<u8>>()
    for made in take cores.map(jobs, job => make_leaves(source, planned[job.table], job)) {
      contents.append(made)
    }

    contents
  })
}

fn plan_table(edit draft: Draft, source: Source, name: Str, run: Run) -> Leaves {
  var cuts = cores.fold(
    source.pieces(run.start, run.end),
    :in_order,
    Cuts { splitter: Splitter(run.weight, 1), first_page: draft.next_page },
    ((start, end)) => source.text.read_again(start, end, lines => Weights.of(lines, start, name)),
    (edit so_far, take weights) => so_far.add(weights),
  )

  draft.promise(cuts.leaves.size)
  tables.set_table(edit draft, name, cuts.leaves.take())
  cuts.starts.push(run.end)
  cuts.starts.shrink_to_fit()
  Leaves { table: name, first_page: cuts.first_page, bounds: cuts.starts }
}

// Some records' keys, end to end, and for each its line's offset, its weight and its key's size.
type Weights { keys: Text = "", records: List<(Size, u16, u16)> = [] }

fn Weights.of(text: [u8], start: Size, name: Str) -> Weights {
  var weights = Weights {}, lines = Lines(text)
  weights.keys.reserve(text.size / 8)
  weights.records.reserve(text.size / 64)
  while lines.next_record(name) is some((record, at)) {
    weights.keys.add(record.key)
    weights.records.push((start + at, u16(record.weight()), u16(record.key.size)))
  }

  weights
}

// The leaves that have been started so far.
type Cuts {
  splitter: Splitter,
  first_page: PageId,
  leaves: List<Child> = [],
  starts: List<Size> = [],
}

fn Cuts.add(edit self, weights: Weights) {
  var key_at: Size = 0
  for (start, weight, key_size) in weights.records {
    if @splitter.starts_run(weight) {
      lowest_key = weights.keys[key_at..key_at + key_size]
      @leaves.push(Child { lowest_key, pages: [@first_page + @leaves.size] })
      @starts.push(start)
    }

    key_at += key_size
  }
}

// Some adjacent leaves of one table, by their positions in it. Unless it's just one, their lines
// are one piece of the script.
data Job { table: Size, start: Size, end: Size }

fn jobs_for(source: Source, planned: [Leaves], pages: [PageId]) -> List<Job> {
  var jobs = List<Job>()
  for page in pages {
    at = planned.find_last_where(leaves => leaves.first_page <= page)
      else panic("it's a planned leaf")
    (leaf, bounds) = (page - planned[at].first_page, planned[at].bounds[..])
    if edit jobs.last() is some(job)
        and (job.table, job.end) == (at, leaf)
        and leaf - job.start < leaves_per_job
        and source.is_one_piece(bounds[job.start], bounds[leaf + 1]) {
      job.end += 1
    } else {
      jobs.push(Job { table: at, start: leaf, end: leaf + 1 })
    }
  }

  jobs
}

fn make_leaves(source: Source, leaves: Leaves, job: Job) -> List<List<u8>> {
  bounds = leaves.bounds[job.start..=job.end]
  (start, end) = (bounds[0], bounds[bounds.size - 1])
  if not source.is_one_piece(start, end) {
    return [make_scattered_leaf(source, leaves.table, start, end)]
  }

  source.text.read_again(start, end, piece => {
    List.filled_by(bounds.size - 1, i => {
      Node.leaf(records_in(piece[bounds[i] - start..bounds[i + 1] - start], leaves.table)).encode()
    })
  })
}

// Any amount of other lines may come between a leaf's, so its records may have to outlast a piece.
fn make_scattered_leaf(source: Source, name: Str, start: Size, end: Size) -> List<u8> {
  var records = List<HeldRecord>()
  for (from, to) in source.pieces(start, end) {
    records.append(source.text.read_again(from, to, piece => records_in(piece, name).map(held)))
  }

  Node.leaf(records.map(each => each.record())).encode()
}

fn records_in(text: [u8], name: Str) -> List<Record> {
  from text

  var lines = Lines(text), records = List<Record>()
  records.reserve(min(text.size / 10, node.room / 8))  // That's enough for nearly any leaf.
  while lines.next_record(name) is some((record, _)) { records.push(record) }
  records
}
