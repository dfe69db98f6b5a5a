// Crowds of readers and writers that share a store. Time is simulated.
import sim
import system { FakeDisk }
import tasks

with Fs, Disk, FileInfo, FileControl = FakeDisk.new()

type Kind = get | scan | write

// It first asks for the store after `delay`, and then has it for `stay` each time.
data Visitor { kind: Kind, delay: Duration, stay: Duration }

data Visit { kind: Kind, asked: MonotonicTime, entered: MonotonicTime, left: MonotonicTime }

fn make_store() {
  var files = StoreFiles.create("grid")
  files.switch_root("a root")
}

fn visit(kind: Kind, work: fn()) -> Visit {
  asked = Clock.monotonic()
  _files = match kind {
    :get | :scan => StoreFiles.open_to_read("grid")
    :write => StoreFiles.open_to_write("grid")
  }

  entered = Clock.monotonic()
  work()
  Visit { kind, asked, entered, left: Clock.monotonic() }
}

fn pass(time: Duration) { _ = tasks.sleep(time) }

// Each visitor comes straight back, until the time is up.
fn visits_of(crowd: [Visitor], time: Duration) -> List<Visit> {
  end = Clock.monotonic() + time
  tasks
    .map(crowd, visitor => {
      pass(visitor.delay)
      var visits = List<Visit>()
      while Clock.monotonic() < end { visits.push(visit(visitor.kind, () => pass(visitor.stay))) }
      visits
    })
    .flatten()
}

fn any_visitors(kind: Kind, count: Size, stays: [Duration]) -> List<Visitor> {
  List.filled_by(count, _ => {
    Visitor { kind, delay: Duration.from_ms(Sim.below(1000)), stay: sim.one_of(stays) }
  })
}

fn expect_turns(visits: [Visit], longest_wait: Duration) {
  for each in visits {
    expect each.entered - each.asked <= longest_wait
    if each.kind is :write {
      expect visits.count(other => other.entered < each.left and each.entered < other.left) == 1
    }
  }
}

test "among short reads and writes, each gets its turn soon, and a writer is alone" (_run: u8) {
  make_store()
  crowd = any_visitors(:scan, Sim.below(5), [100ms, 400ms, 990ms])
    + any_visitors(:get, Sim.below(3), [50ms, 990ms])
    + any_visitors(:write, 1 + Sim.below(3), [20ms, 50ms])
  expect_turns(visits_of(crowd, 8s), 5s)
}
