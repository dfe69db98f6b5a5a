// Whether some lines of a script could load new tables straight from its text: they're all puts of
// records that fit a page, and each table's come in key order.
import ./node { Record }
import ./tables { Change }

// One table's puts, which are between two offsets of the script.
pub data Run { first_key: Text, last_key: Text, weight: Size, start: Size, end: Size }

// A load goes through the text once for each table, so it doesn't suit very many.
const most_tables = 16

pub type Runs {
  pub readonly by_table: Map<Text, Run> = Map(),
  pub readonly can_load: Bool = true,
  latest: Size = 0,  // the position of the last line's table
}

pub fn Runs.new() -> Runs { Runs {} }

pub inline fn Runs.add(edit self, change: Change, start: Size, end: Size) {
  if not @can_load { return }
  value = change.value else return @give_up()
  weight = Record { key: change.key, value }.weight()
  if weight > node.room { return @give_up() }

  if @by_table.is_empty() or @by_table.key_at(@latest) != change.table {
    @latest = @by_table.position(change.table) else return @add_run(change.table, Run {
      first_key: change.key,
      last_key: change.key,
      weight,
      start,
      end,
    })
  }

  edit run = @by_table.value_at(@latest)
  if run.last_key >= change.key { return @give_up() }
  run.last_key.clear()
  run.last_key.add(change.key)
  (run.weight, run.end) = (run.weight + weight, end)
}

// Adds the lines that come next.
pub fn Runs.append(edit self, later: Runs) {
  if not later.can_load { @give_up() }
  for name, run in later.by_table { @add_run(name, run) }
}

fn Runs.add_run(edit self, name: Str, later: Run) {
  if not @can_load { return }
  if edit @by_table.get(name) is some(run) {
    if run.last_key >= later.first_key { return @give_up() }
    (run.last_key, run.weight, run.end) = (later.last_key, run.weight + later.weight, later.end)
  } else {
    @by_table[name] = later
    if @by_table.size > most_tables { @give_up() }
  }
}

fn Runs.give_up(edit self) { self = Runs { can_load: false } }
