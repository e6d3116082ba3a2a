// Opens and updates the files that are named as summaries on the command line. One that isn't a
// summary may be huge, so its first bytes are always looked at before it's read whole.
import cli
import io
import ./file_list
import ./outcome { Trouble }
import ./summary { Summary, UpdateError }
import ./summary_file { Unreadable }

// A file of which only the beginning has been looked at.
pub type Opened { name: Text, reader: io.Reader, refusal: Unreadable? }

pub fn load(file: cli.File) -> Summary { open(file).read() }

pub fn open(file: cli.File) -> Opened {
  var reader = io.reader(file.path())
  refusal = summary_file.early_refusal(peek(edit reader))
  Opened { name: file.text(), reader, refusal }
}

// This reads on only if the file is refused as a summary, so `read` can still follow it.
pub fn Opened.is_list(edit self) -> Bool {
  @refusal is not none and file_list.begins_as_list(() => @reader.next())
}

pub fn Opened.read(take self) -> Summary {
  if @refusal is some(reason) { fail unreadable(@name, reason) }
  summary_in(@name, @reader.read_all())
}

pub fn update(file: cli.File, change: pure fn(Summary) -> Summary fails UpdateError) {
  if beginning_of(file) is some(beginning)
      and summary_file.early_refusal(beginning) is some(reason) {
    fail unreadable(file.text(), reason)
  }

  io.update(file.path(), existing => {
    saved = existing else fail io.error(file.path(), :missing)
    changed = change(summary_in(file.text(), saved)) catch UpdateError(error) {
      fail Trouble { message: "{file.text()}: {error.message}" }
    }

    summary_file.encode(changed)
  })
}

// `io.update` reads a file whole, so look at this before calling that. It's none for a missing or
// empty file, and for a pipe, which might never be written to. Those are left to `io.update`.
pub fn beginning_of(file: cli.File) -> List<u8>? {
  stat = try io.stat(file.path())
  if stat.kind is not :file or stat.size == 0 { return none }
  var reader = io.reader(file.path())
  peek(edit reader)
}

// Returns enough bytes to tell a summary by, and leaves them to be read again.
fn peek(edit reader: io.Reader) -> List<u8> {
  _ = reader.fill(summary_file.beginning_size)
  copy reader.buffered().first_items(summary_file.beginning_size)
}

fn summary_in(name: Str, saved: [u8]) -> Summary {
  summary_file.decode(saved) catch reason { fail unreadable(name, reason) }
}

fn unreadable(name: Str, reason: Unreadable) -> Trouble {
  Trouble { message: "{name}: {reason.message}" }
}
