// Takes a store's lock in turns. The lock alone keeps commands apart, but readers that overlap
// would have it for good. So a writer closes two doors to later readers, and waits for those
// inside.
//
// A scan goes through both doors, and a `get` only through the inner one. That's closed once the
// scans have left, so a scan can feed a loop of `get` while a writer waits.
//
// A command marks a door by locking one byte of `pages`, whose offset says when it did so. That
// takes no permission to write, and ends with the process. If the clock jumps, only turns suffer.
import io
import system
import tasks

// What a command has the store for. Any read but a `get` counts as a scan.
pub type Role = reader(Read) | writer
pub type Read = get | scan

// Each kind of mark has a lane, which is a range of offsets with one for every Moment.
table Door | readers: Lane | writers: Lane {
  outer    | 0             | 1
  inner    | 2             | 3
}

type Lane = Int where 0 <= it <= 3

fn start_of(lane: Lane) -> Int { lane << 60 }
fn offset_of(lane: Lane, moment: Moment) -> Int { start_of(lane) + (1 << 59) + moment.micros() }

// A mark is old once a whole period has passed since the one that it was made in. An old writer's
// mark holds no reader up. And no writer closes a door on an old reader, which may never end, or
// may be waiting for a later one.
//
// Marks grow old together, at the start of a period. If they did so one by one, a crowd of writers
// would let in a steady trickle of readers, and none of them would ever find the store empty.
const period = 1.5s

// This limits one try for a door or for a writer's lock, and not the whole wait. After it, a reader
// goes through the door anyway, and a writer opens its doors and starts again.
const longest_try = 3s

// A writer only gives way to one that came this much earlier. A strict order would slow them all.
const head_start = 100ms

fn first_fresh_moment() -> Moment { Clock.now().round_down(period) - period }

// Both the lock and the marks last until this is dropped.
pub type Turn { lock: io.Lock, doors: Doors? }

pub fn Turn.wait(folder: io.Folder, role: Role) -> Turn {
  match role {
    :reader(kind) => Turn.to_read(folder, kind)
    :writer => Turn.to_write(folder)
  }
}

fn Turn.to_read(folder: io.Folder, kind: Read) -> Turn {
  doors = Doors.open(folder, :reader(kind))
  if doors is some(found) {
    if kind is :scan { found.enter(:outer) }
    found.enter(:inner)
  }

  Turn { lock: folder.lock(shared: true), doors }
}

// For another reader of a command that's reading already.
pub fn Turn.to_read_along(folder: io.Folder) -> Turn {
  Turn { lock: folder.lock(shared: true), doors: none }
}

fn Turn.to_write(folder: io.Folder) -> Turn {
  start = Clock.monotonic()
  var has_warned = false
  loop {
    if Turn.try_to_write(folder) is some(turn) { return turn }
    if not has_warned and Clock.monotonic() - start >= 10s {
      Log.line("waiting for the lock on {folder.name}: end the run that has it")
      has_warned = true
    }

    pause(folder.name, 20ms)
  }
}

// If it doesn't get the lock, it leaves the doors open.
fn Turn.try_to_write(folder: io.Folder) -> Turn? {
  (arrival, doors) = (Clock.now(), Doors.open(folder, :writer))
  if doors is some(found) {
    if found.have_old_reader() or not found.close(:outer) or not found.close(:inner) { return none }
    found.wait_for_writers(:inner, arrival - head_start)
  }

  lock = folder.lock(longest_try) catch io.Error { reason: :busy, .. } { return none }
  Turn { lock, doors }
}

type Doors { file: io.File }

// A store that's being made has none. Any other failure is met again once the store is locked.
fn Doors.open(folder: io.Folder, role: Role) -> Doors? {
  file = match role {
    :reader(_) => folder.open("pages")
    :writer => folder.open_to_write("pages", create: false)
  } catch _ {
    return none
  }

  Doors { file }
}

// It waits only for the writers that came earlier, so that a stream of them can't keep it out.
fn Doors.enter(self, door: Door) {
  @wait_for_writers(door, Clock.now())
  _ = @wait_for(() => @mark(door.readers, :shared))
}

fn Doors.wait_for_writers(self, door: Door, latest: Moment) {
  last = offset_of(door.writers, latest)
  _ = @wait_for(() => @are_unmarked(offset_of(door.writers, first_fresh_moment()), last, :shared))
}

// Returns whether the readers that had gone through it have left.
fn Doors.close(self, door: Door) -> Bool {
  @wait_for(() => @mark(door.writers, :exclusive))
    and @wait_for(() => not @have_reader_by(door, Clock.now()))
}

fn Doors.have_old_reader(self) -> Bool {
  Door.all.any(door => @have_reader_by(door, first_fresh_moment()))
}

fn Doors.have_reader_by(self, door: Door, latest: Moment) -> Bool {
  not @are_unmarked(start_of(door.readers), offset_of(door.readers, latest), :exclusive)
}

fn Doors.mark(self, lane: Lane, mode: system.Lock) -> Bool {
  @try_lock(offset_of(lane, Clock.now()), 1, mode)
}

// The only way to see others' locks is to try one that conflicts with them.
fn Doors.are_unmarked(self, first: Int, last: Int, mode: system.Lock) -> Bool {
  count = last + 1 - first
  count <= 0 or (@try_lock(first, count, mode) and @try_lock(first, count, :unlock))
}

fn Doors.try_lock(self, at: Int, count: Int, mode: system.Lock) -> Bool {
  match Disk.lock(@file.handle, at, count, mode) {
    :done => true
    :failed(:busy) => false
    :failed(reason) => fail @file.error(reason)
  }
}

// Returns false if it has given up.
fn Doors.wait_for(self, is_ready: fn() -> Bool fails io.Error) -> Bool {
  end = Clock.monotonic() + longest_try
  while not is_ready() {
    if Clock.monotonic() >= end { return false }
    pause(@file.name, 1ms)
  }

  true
}

fn pause(name: Str, time: Duration) {
  if tasks.sleep(time) is not :woke { fail io.Error { path: name, reason: :canceled } }
}
