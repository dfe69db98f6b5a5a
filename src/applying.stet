// Runs a script. It's all checked before any of its commits is made.
import ./loading { Source }
import ./outline { Outline }
import ./pager { Pager, Receipt }
import ./script
import ./script_text { BlockSize, ScriptText }
import ./tables

pub type CheckedScript { text: ScriptText, outline: Outline }

const blocks_per_chunk = 16

// Reads standard input if there's no path.
pub fn CheckedScript.read(path: Path?, block_size: BlockSize = 8192) -> CheckedScript {
  var text = ScriptText.open(path, block_size)
  found = outline.check(edit text, blocks_per_chunk * block_size)
  CheckedScript { text, outline: found }
}

// Makes each commit in turn, and reports it once it's safe.
pub fn CheckedScript.apply<E>(self, edit pager: Pager, budget: Size, report: fn(Receipt) fails E) {
  for batch in @outline.batches {
    if @outline.runs.get(batch.start) is some(runs) and loading.suits(pager, runs) {
      source = Source { text: @text, line_starts: @outline.line_starts }
      report(loading.load(edit pager, source, runs, budget))
      continue
    }

    @text.read_again(batch.start, batch.end, lines => {
      for changes in script.parse(lines) { report(tables.commit(edit pager, changes, budget)) }
    })
  }
}
