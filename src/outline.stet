// Checks every line of a script, on all cores, and cuts it into batches of whole commits, so that
// it can be applied a batch at a time.
import cores
import ./runs { Runs }
import ./script { BadLine, Lines, Problem }
import ./script_text { ScriptText }

// Some whole commits, as offsets in the script. Unless it's just one, it's within one chunk.
pub data Batch { start: Size, end: Size }

pub data Outline {
  batches: List<Batch> = [],
  runs: Map<Size, Runs> = Map(),  // of each long commit, by where it starts
  line_starts: List<Size> = [],   // about one in each chunk
}

// A commit is long if it takes more than this many chunks.
const long_commit = 4

// `chunk_size` has to be a whole number of the text's blocks.
pub fn check(edit text: ScriptText, chunk_size: Size) -> Outline {
  require chunk_size > 0

  starts = List.filled_by(text.size().ceil_div(chunk_size), i => i * chunk_size)
  var progress = Progress { chunk_size }
  if starts is [only] {
    progress.add(read_chunk(text, only, chunk_size))
  } else {
    progress = cores.fold(
      starts,
      :in_order,
      progress,
      start => read_chunk(text, start, chunk_size),
      (edit so_far, take chunk) => so_far.add(chunk),
    )
  }

  progress.end_line()
  progress.end_batch(text.size())
  text.remember(progress.checksums)
  progress.outline
}

// A chunk's first and last lines may go on in others, so they're checked later.
type Chunk { head: List<u8>, body: Stretch?, tail: List<u8>, checksums: List<u32> = [] }

fn read_chunk(text: ScriptText, start: Size, chunk_size: Size) -> Chunk {
  (chunk, checksums) = text.read_first(start, min(start + chunk_size, text.size()), bytes => {
    from = (bytes.find('\n') else return Chunk { head: bytes, body: none, tail: [] }) + 1
    to = (bytes.find_last('\n') else 0) + 1
    Chunk {
      head: bytes[..from],
      body: Stretch.of(bytes[from..to], start + from),
      tail: bytes[to..],
    }
  })

  Chunk { ..chunk, checksums }
}

// What's known of some whole lines.
type Stretch {
  end: Size,
  lines: Size = 0,               // up to the first that's wrong
  problem: Problem? = none,      // with that one
  commit_ends: List<Size> = [],  // of its first commit and its last
  first_runs: Runs = Runs(),     // before its first commit, if it has one
  last_runs: Runs = Runs(),      // after its last, or else of all its lines
}

fn Stretch.of(text: [u8], start: Size) -> Stretch {
  var stretch = Stretch { end: start + text.size }, lines = Lines(text)
  loop {
    line_start = start + lines.at
    next = lines.next() catch e {
      stretch.problem = e.problem
      none
    }

    line = next else break
    match line {
      :change(change) => stretch.last_runs.add(change, line_start, start + lines.at)
      :commit => {
        runs = replace(edit stretch.last_runs, Runs())
        if stretch.commit_ends.is_empty() { stretch.first_runs = runs }
        stretch.commit_ends.truncate(1)
        stretch.commit_ends.push(start + lines.at)
      }
      :nothing => {}
    }
  }

  stretch.lines = lines.count
  stretch
}

type Progress {
  chunk_size: Size,
  runs: Runs = Runs(),  // since the last commit
  outline: Outline = Outline {},
  checksums: List<u32> = [],
  lines: Size = 0,
  checked: Size = 0,    // where those lines end
  line: List<u8> = [],  // what's been seen of the next
  batch_start: Size = 0,
}

fn Progress.add(edit self, take chunk: Chunk) {
  @checksums.extend(chunk.checksums)
  @line.extend(chunk.head)
  body = chunk.body else return
  @end_line()
  @add_stretch(body)
  @outline.line_starts.push(body.end)
  @line = chunk.tail
}

fn Progress.end_line(edit self) { @add_stretch(Stretch.of(@line.take(), @checked)) }

fn Progress.add_stretch(edit self, stretch: Stretch) {
  @lines += stretch.lines
  if stretch.problem is some(problem) { fail BadLine { number: @lines + 1, problem } }
  @runs.append(stretch.first_runs)
  for end in stretch.commit_ends { @end_batch(end) }
  @runs.append(stretch.last_runs)
  @checked = stretch.end
}

fn Progress.end_batch(edit self, end: Size) {
  if end > @batch_start { @outline.batches.push(Batch { start: @batch_start, end }) }
  runs = replace(edit @runs, Runs())
  if end - @batch_start > long_commit * @chunk_size { @outline.runs[@batch_start] = runs }
  @batch_start = end
}
