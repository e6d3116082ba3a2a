// `summarize` reads a list, and saves its summary.
import cli
import io
import ../file_list
import ../named_summary
import ../outcome { Trouble }
import ../summary
import ../summary_file
import ../watched_list { changed_meanwhile, watch }

// This limits only new summaries. One that's already saved may have any capacity.
pub const max_new_capacity = 100_000
pub type NewCapacity = Int where 0 <= it <= max_new_capacity

pub fn run(source: cli.FileOrDash, out: cli.File, capacity: NewCapacity) {
  // What's summarized is all that was read, at the capacity that was asked for.
  claim before file_list.parse(text) { io.Reader.read_all returned text }
  claim before summary.summarize(listed, used) {
    file_list.parse returned listed and used == capacity
  }

  // No argument can make a summary that's too large for memory.
  claim before summary.summarize(_, used) { used <= 100_000 }

  // A list that can't be read leaves the summary alone.
  claim before io.update(_, _, _, _) { file_list.parse returned _ }

  // An update from here on may be missing from the list, so saving over it could undo it.
  out_at_start = io.stat(out.path())
  list = watch(source, :summarize)
  files = list.read()

  // This rule is checked twice. Here it saves making the summary, and reading a huge file whole.
  if named_summary.beginning_of(out) is some(beginning) { check_replaceable(out, beginning) }

  encoded = summary_file.encode(summary.summarize(files, capacity))
  io.update(out.path(), existing => {
    // Here it's checked on the very bytes that would be lost, which may have come since.
    if existing is some(saved) and not saved.is_empty() { check_replaceable(out, saved) }

    if io.stat(out.path()) != out_at_start { fail changed_meanwhile(out.text(), :summarize) }

    list.check_unchanged()

    // A pipe whose writer failed looks just like an empty mirror.
    if files.is_empty() and existing is some(saved) and counts_files(saved) {
      fail Trouble {
        message: "{list.name()}: the list is empty, so {out.text()} wasn't replaced. "
          + "If the mirror really is empty, delete the summary first",
      }
    }

    encoded
  })
}

// A file that has anything in it is replaced only if it's a summary, so that a slip such as naming
// the list as the output can't destroy it.
fn check_replaceable(out: cli.File, beginning: [u8]) {
  if not summary_file.begins_as_summary(beginning) {
    fail Trouble { message: "{out.text()}: it isn't a summary, so it wasn't replaced" }
  }
}

// A damaged summary has no count to go by.
fn counts_files(saved: [u8]) -> Bool {
  held = summary_file.decode(saved) catch summary_file.Unreadable(_) { return false }
  held.file_count > 0
}
