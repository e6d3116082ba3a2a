// How a summary is saved and sent: a marker, the summary in Stet's binary format, and a checksum.
// Without the checksum, a damaged summary would look like one that's too short.
import bytes
import crc
import ./summary { Summary }

const marker = "MFSS"
const checksum_size = 4

pub table Unreadable | message: Str {
  not_a_summary      | "it isn't a summary"
  damaged            | "the summary is damaged or incomplete"
}

pub fn encode(summary: Summary) -> List<u8> {
  body = bytes.encode(summary)
  concat([marker, body, crc.crc32(0, body).le_bytes()])
}

pub fn has_marker(saved: [u8]) -> Bool { saved.starts_with(marker) }

pub fn decode(saved: [u8]) -> Summary {
  claim never panics

  if not has_marker(saved) { fail Unreadable.not_a_summary }
  end = saved.size - checksum_size
  body = saved.slice(marker.size, end) else fail Unreadable.damaged
  if saved[end..] != crc.crc32(0, body).le_bytes() { fail Unreadable.damaged }
  bytes.try_decode<Summary>(body) else fail Unreadable.damaged
}

pub proof fn reads_back(summary: Summary) {
  claim if encode(summary) returns saved { decode(saved) == summary }
}

// This is for any byte of any summary, including those of the marker and the checksum.
pub proof fn changed_byte_is_refused(saved: [u8], at: Int, byte: u8) {
  require 0 <= at < saved.size, byte != saved[at]
  claim if decode(saved) succeeds { decode(saved.with_item_at(at, byte)) fails }

  end = saved.size - checksum_size
  if marker.size <= at < end {
    body = saved[marker.size..end]
    crc.crc32_shows_change(0, body, at - marker.size, byte)
  }
}
