// Makes new tables from a commit's sorted puts, without holding their records or their leaves. One
// pass over the script finds where the leaves end. Once they all have slots, another makes their
// pages, a few at a time. The result is just what `tables.commit` would have made, except that the
// leaves don't take ids that a repack has freed.
import cores
import ./draft { Draft }
import ./node { Child, HeldRecord, Node, Record, Splitter, held }
import ./page_ids { PageId }
import ./pager { Pager, Receipt }
import ./runs { Run, Runs }
import ./script { Lines }
import ./script_text { ScriptText }
import ./tables

// How many leaves a core makes at a time.
const leaves_per_job = 16

// A table's leaves have ids in a row. `bounds` has where each starts in the script, and where the
// last ends.
type Leaves { table: Text, first_page: PageId, bounds: List<Size> }

// Whether `load` can make the commit that has these runs.
pub fn suits(pager: Pager, runs: Runs) -> Bool {
  not runs.by_table.is_empty()
    and not runs.by_table.any((name, _) => pager.map.root.tables.has(name))
}

// `line_starts` has some of the offsets at which the script's lines start, in order.
pub fn load(
  edit pager: Pager,
  text: ScriptText,
  line_starts: [Size],
  runs: Runs,
  budget: Size,
) -> Receipt {
  require suits(pager, runs)

  var draft = pager.draft(), planned = List<Leaves>()
  for name in runs.by_table.keys().sorted() {
    planned.push(plan_table(edit draft, text, line_starts, name, runs.by_table[name]))
  }

  pager.commit(draft, budget, pages => {
    jobs = jobs_for(planned, pages)
    var contents = List<List<u8>>()
    for made in take cores.map(
      jobs,
      job => make_leaves(text, line_starts, planned[job.table], job),
    ) {
      contents.append(made)
    }

    contents
  })
}

// Cuts some whole lines into pieces that are small enough to hold. It skips the first place that it
// could cut, so that a short stretch stays whole.
fn pieces_of(line_starts: [Size], start: Size, end: Size) -> List<(Size, Size)> {
  first = line_starts.partition_point(at => at <= start)
  cuts = line_starts[first..line_starts.partition_point(at => at < end)]
  edges = [start] + cuts[min(1, cuts.size)..] + [end]
  List.filled_by(edges.size - 1, i => (edges[i], edges[i + 1]))
}

fn plan_table(
  edit draft: Draft,
  text: ScriptText,
  line_starts: [Size],
  name: Str,
  run: Run,
) -> Leaves {
  var cuts = cores.fold(
    pieces_of(line_starts, run.start, run.end),
    :in_order,
    Cuts { splitter: Splitter(run.weight, 1), first_page: draft.next_page },
    ((start, end)) => text.read_again(start, end, lines => Weights.of(lines, start, name)),
    (edit so_far, take weights) => so_far.add(weights),
  )

  draft.promise(cuts.leaves.size)
  tables.set_table(edit draft, name, cuts.leaves.take())
  cuts.starts.push(run.end)
  cuts.starts.shrink_to_fit()
  Leaves { table: name, first_page: cuts.first_page, bounds: cuts.starts }
}

// Some records' keys, end to end, and for each its line's offset, its weight and its key's size.
type Weights { keys: Text = "", records: List<(Size, u16, u16)> = [] }

fn Weights.of(text: [u8], start: Size, name: Str) -> Weights {
  var weights = Weights {}, lines = Lines(text)
  weights.keys.reserve(text.size / 8)
  weights.records.reserve(text.size / 64)
  while lines.next_record(name) is some((record, at)) {
    weights.keys.add(record.key)
    weights.records.push((start + at, u16(record.weight()), u16(record.key.size)))
  }

  weights
}

// The leaves that have been started so far.
type Cuts {
  splitter: Splitter,
  first_page: PageId,
  leaves: List<Child> = [],
  starts: List<Size> = [],
}

fn Cuts.add(edit self, weights: Weights) {
  var key_at: Size = 0
  for (start, weight, key_size) in weights.records {
    if @splitter.starts_run(weight) {
      lowest_key = weights.keys[key_at..key_at + key_size]
      @leaves.push(Child { lowest_key, pages: [@first_page + @leaves.size] })
      @starts.push(start)
    }

    key_at += key_size
  }
}

// Some adjacent leaves of one table, by their positions in it.
data Job { table: Size, start: Size, end: Size }

fn jobs_for(planned: [Leaves], pages: [PageId]) -> List<Job> {
  var jobs = List<Job>()
  for page in pages {
    at = planned.find_last_where(leaves => leaves.first_page <= page)
      else panic("it's a planned leaf")
    leaf = page - planned[at].first_page
    if edit jobs.last() is some(job)
        and (job.table, job.end) == (at, leaf)
        and leaf - job.start < leaves_per_job {
      job.end += 1
    } else {
      jobs.push(Job { table: at, start: leaf, end: leaf + 1 })
    }
  }

  jobs
}

// Any amount of other lines may come between a leaf's, so it may be made from several pieces.
fn make_leaves(text: ScriptText, line_starts: [Size], leaves: Leaves, job: Job) -> List<List<u8>> {
  bounds = leaves.bounds[job.start..=job.end]
  last = bounds[bounds.size - 1]
  var pages = List<List<u8>>(), earlier = List<HeldRecord>()
  for (start, end) in pieces_of(line_starts, bounds[0], last) {
    text.read_again(start, end, piece => {
      var lines = Lines(piece), records = List<Record>()
      while lines.next_record(leaves.table) is some((record, at)) {
        if start + at == bounds[pages.size + 1] {
          pages.push(encode_and_clear(edit earlier, edit records))
        }

        records.push(record)
      }

      if end == last {
        pages.push(encode_and_clear(edit earlier, edit records))
      } else {
        earlier.append(records.map(held))
      }
    })
  }

  pages
}

// Makes a leaf of the records from earlier pieces, and then those from this one.
fn encode_and_clear(edit earlier: List<HeldRecord>, edit records: List<Record>) -> List<u8> {
  count = records.size
  page = Node.leaf(
    if earlier.is_empty() {
      records.take()
    } else {
      earlier.map(each => each.record()) + records.take()
    }
  ).encode()
  earlier.clear()
  records.reserve(count + 1)
  page
}
