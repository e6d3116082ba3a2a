// How a summary is saved and sent: a marker, the summary in Stet's binary format, and a checksum.
// Without the checksum, a damaged summary would look like one that's too short.
import bytes
import crc
import ./summary { Summary }

const marker = "MFSS"
const record_header: [u8; 5] = [0x82, 0x7c, 0x78, 0x29, 0xed]  // Two fields, and their names.
const checksum_size = 4

// This many bytes show whether a file is a summary.
pub const beginning_size = marker.size + record_header.size

pub table Unreadable | message: Str {
  not_a_summary      | "it isn't a summary"
  damaged            | "the summary is damaged or incomplete"
}

pub fn encode(summary: Summary) -> List<u8> {
  body = bytes.encode(summary)
  concat([marker, body, crc.crc32(0, body).le_bytes()])
}

// Whether this is a summary, though perhaps a damaged one. Any text could begin with the marker, so
// it needs the header of a Summary's record too, which isn't valid UTF-8.
pub fn begins_as_summary(saved: [u8]) -> Bool {
  saved.strip_prefix(marker) is some(body) and body.starts_with(record_header)
}

// Why a file with these first bytes can't be read, whatever the rest of it holds.
pub fn early_refusal(beginning: [u8]) -> Unreadable? {
  if begins_as_summary(beginning) { return none }
  if beginning.starts_with(marker) { :damaged } else { :not_a_summary }
}

pub fn decode(saved: [u8]) -> Summary {
  claim never panics

  if not saved.starts_with(marker) { fail Unreadable.not_a_summary }
  end = saved.size - checksum_size
  body = saved.slice(marker.size, end) else fail Unreadable.damaged
  if saved[end..] != crc.crc32(0, body).le_bytes() { fail Unreadable.damaged }
  bytes.try_decode<Summary>(body) else fail Unreadable.damaged
}

pub proof fn reads_back(summary: Summary) {
  claim if encode(summary) returns saved { decode(saved) == summary }
}

// This is for any byte of any summary, including those of the marker and the checksum.
pub proof fn changed_byte_is_refused(saved: [u8], at: Int, byte: u8) {
  require 0 <= at < saved.size, byte != saved[at]
  claim if decode(saved) succeeds { decode(saved.with_item_at(at, byte)) fails }

  end = saved.size - checksum_size
  if marker.size <= at < end {
    body = saved[marker.size..end]
    crc.crc32_shows_change(0, body, at - marker.size, byte)
  }
}
