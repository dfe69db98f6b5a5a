// Crowds of readers and writers that share a store. Time is simulated.
import sim
import system { FakeDisk }
import tasks

with Fs, Disk, FileInfo, FileControl = FakeDisk.new()

type Kind = get | scan | write

// It first asks for the store after `delay`, and then has it for `stay` each time.
data Visitor { kind: Kind, delay: Duration, stay: Duration }

data Visit { kind: Kind, asked: MonotonicTime, entered: MonotonicTime, left: MonotonicTime }

fn make_store() {
  var files = StoreFiles.create("grid")
  files.switch_root("a root")
}

fn visit(kind: Kind, work: fn()) -> Visit {
  asked = Clock.monotonic()
  _files = match kind {
    :get => StoreFiles.open_to_read("grid", :get)
    :scan => StoreFiles.open_to_read("grid", :scan)
    :write => StoreFiles.open_to_write("grid")
  }

  entered = Clock.monotonic()
  work()
  Visit { kind, asked, entered, left: Clock.monotonic() }
}

fn pass(time: Duration) { _ = tasks.sleep(time) }

// Each visitor comes straight back, until the time is up.
fn visits_of(crowd: [Visitor], time: Duration) -> List<Visit> {
  end = Clock.monotonic() + time
  tasks
    .map(crowd, visitor => {
      pass(visitor.delay)
      var visits = List<Visit>()
      while Clock.monotonic() < end { visits.push(visit(visitor.kind, () => pass(visitor.stay))) }
      visits
    })
    .flatten()
}

fn any_visitors(kind: Kind, count: Size, stays: [Duration]) -> List<Visitor> {
  List.filled_by(count, _ => {
    Visitor { kind, delay: Duration.from_ms(Sim.below(1000)), stay: sim.one_of(stays) }
  })
}

fn expect_turns(visits: [Visit], longest_wait: Duration) {
  for each in visits {
    expect each.entered - each.asked <= longest_wait
    if each.kind is :write {
      expect visits.count(other => other.entered < each.left and each.entered < other.left) == 1
    }
  }
}

test "among short reads and writes, each gets its turn soon, and a writer is alone" (_run: u8) {
  make_store()
  crowd = any_visitors(:scan, Sim.below(5), [100ms, 400ms, 990ms])
    + any_visitors(:get, Sim.below(3), [50ms, 990ms])
    + any_visitors(:write, 1 + Sim.below(3), [20ms, 50ms])
  expect_turns(visits_of(crowd, 8s), 5s)
}

test "a writer gets its turn soon, however many readers come" (_run: u8) {
  make_store()
  (stay, writers) = (sim.one_of([200ms, 990ms]), sim.one_of([1, 8]))

  // Commands pile up behind a slow writer, and each comes just once.
  var crowd = [Visitor { kind: :write, delay: 0s, stay: sim.one_of([2ms, 2.5s]) }]
    + List.filled_by(writers, i => Visitor { kind: :write, delay: 1s + 370ms * i, stay: 2ms })
  for i in 0..40 {
    crowd.push(Visitor { kind: sim.one_of([:get, :scan]), delay: 200ms * i, stay })
  }

  visits = tasks.map(crowd, visitor => {
    pass(visitor.delay)
    visit(visitor.kind, () => pass(visitor.stay))
  })

  expect_turns(visits, 5s)
}

// A scan that runs other reads one after another, each of which takes 10 ms.
fn feed(kind: Kind, count: Size) -> Visit {
  visit(:scan, () => for _ in 0..count { _ = visit(kind, () => pass(10ms)) })
}

fn write_after(delay: Duration) -> Visit {
  pass(delay)
  visit(:write, () => pass(2ms))
}

test "a scan that feeds other reads finishes while writers wait, and its gets are never held up" {
  sim.set_max_delay(0ms)
  make_store()
  (kind, count) = (each(Kind.get, Kind.scan), each(5, 800))
  delays = List.filled_by(each(1, 6), i => 5ms + 700ms * i)
  (fed, writes) = tasks.all(() => feed(kind, count), () => tasks.map(delays, write_after))
  expect fed.left - fed.asked <= 10ms * count + if kind is :get { 0s } else { 4.5s }
  for each in writes {
    expect fed.left <= each.entered <= max(each.asked, fed.left) + 100ms
  }
}

test "scans that feed gets and keep overlapping let a writer in" {
  make_store()
  (_, write) = tasks.all(
    () => tasks.map([0ms, 200ms, 400ms], delay => {
      pass(delay)
      for _ in 0..5 { _ = feed(:get, 60) }
    }),
    () => write_after(500ms),
  )

  expect write.entered - write.asked <= 1s
}

test "a reader that never ends stops holding other readers up, though a writer waits for it" {
  sim.set_max_delay(0ms)
  make_store()
  (stuck, write, reads) = tasks.all(
    () => visit(each(Kind.get, Kind.scan), () => pass(12s)),
    () => write_after(1ms),
    () => visits_of(
      [Kind.get, Kind.scan].map(kind => Visitor { kind, delay: 2ms, stay: 50ms }),
      11s,
    ),
  )

  expect stuck.left <= write.entered
  for each in reads { expect each.entered <= max(each.asked, stuck.entered + 3.1s) }
}
