// A script's bytes, which are read once to check them and again to apply them. A long file isn't
// kept in memory in between, so its checksums are, and it mustn't change.
import io
import ./device { checksum }

pub type ScriptText = held(List<u8>) | in_file(ScriptFile)
pub type ScriptFile { file: io.File, size: Size, block_size: BlockSize, checksums: List<u32> = [] }

// Each checksum is of this many bytes.
pub type BlockSize = Size where it > 0

const most_blocks_held = 128

// Reads standard input if there's no path. Anything but a long file is held.
pub fn ScriptText.open(path: Path?, block_size: BlockSize) -> ScriptText {
  if plain_file(path) is some(file) {
    size = file.size()
    return if size > most_blocks_held * block_size {
      :in_file(ScriptFile { file, size, block_size })
    } else {
      :held(file.read_all())
    }
  }

  :held(io.reader_or_stdin(path).read_all())
}

// Returns none for a pipe, or for anything that's wrong, which a Reader then reports.
fn plain_file(path: Path?) -> io.File? {
  named = path else return io.open_stdin()
  (if io.stat(named)?.kind == :file { io.open(named) } else { none }) catch _ { none }
}

pub fn ScriptText.size(self) -> Size {
  match self {
    :held(bytes) => bytes.size
    :in_file(opened) => opened.size
  }
}

// The first read of some whole blocks. Their checksums have to be passed to `remember`, in order.
pub fn ScriptText.read_first<T: Owned>(
  self,
  start: Size,
  end: Size,
  f: fn([u8]) -> T,
) -> (T, List<u32>) {
  match self {
    :held(bytes) => (f(bytes[start..end]), [])
    :in_file(opened) => {
      bytes = opened.read(start, end)
      (f(bytes), bytes.chunks(opened.block_size).map(checksum))
    }
  }
}

pub fn ScriptText.remember(edit self, take checksums: List<u32>) {
  if edit self is :in_file(opened) { opened.checksums = checksums }
}

// Passes `f` the same bytes as were first read, or else fails.
pub fn ScriptText.read_again<T: Owned, E>(
  self,
  start: Size,
  end: Size,
  f: fn([u8]) -> T fails E,
) -> T {
  match self {
    :held(bytes) => f(bytes[start..end])
    :in_file(opened) => {
      block_size = opened.block_size
      first = start / block_size
      from = first * block_size
      bytes = opened.read(from, min(end.round_up(block_size), opened.size))
      for i, block in bytes.chunks(block_size) {
        if checksum(block) != opened.checksums[first + i] { fail opened.file.error(:changed) }
      }

      f(bytes[start - from..end - from])
    }
  }
}

fn ScriptFile.read(self, start: Size, end: Size) -> List<u8> {
  @file.read_exact(start, end - start) else fail @file.error(:changed)
}
