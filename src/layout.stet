// The bytes of a saved season. A header gives the size and the checksum of the body, which is the
// seed and then each change. So the body only grows at its end, and yet no cut goes unnoticed.
import bytes
import crc
import ./journal { Change, Journal }

// A journal is replayed by today's rules. So if a seed or a change comes to give a different
// season, change this number, or old saves will resume as seasons that nobody played. More
// corrections to the survey don't count, since they leave the bookings, takings and reviews alone.
pub const signature = "The Tidal Campground, save 1\n"

pub const header_size = signature.size + 13

// While a change is being added, the body may be followed by some or all of it, which isn't read.
pub type Stage = settled | adding

pub fn header(body: [u8], stage: Stage) -> List<u8> {
  mark: u8 = if stage is :adding { 1 } else { 0 }
  concat([signature, u64(body.size).le_bytes(), [mark], crc.crc32(mark, body).le_bytes()])
}

pub fn contents(body: [u8]) -> List<u8> { header(body, :settled) + body }

// Returns none unless the file is whole.
pub fn body_in(file: [u8]) -> [u8]? {
  size = try Size.of(try file.le64(signature.size))
  body = try file.slice(header_size, header_size + size)
  is_settled = file == contents(body)
  if is_settled or file.starts_with(header(body, :adding)) { body } else { none }
}

pub fn encode(written: Journal) -> List<u8> {
  var body: List<u8> = copy written.seed.le_bytes()[..]
  for change in written.changes { bytes.encode_to(change, edit body) }
  body
}

pub fn decode(body: [u8]) -> Journal? {
  var written = Journal { seed: try body.le32(0) }, at = 4
  while at < body.size {
    written.changes.push(try bytes.try_decode_at<Change>(body, edit at))
  }

  written
}

// A file reads back when it's settled, and with any part of a new change after it.
pub proof fn every_stage_reads_back(body: [u8], unfinished: [u8], file: [u8]) {
  claim if file == contents(body) { body_in(file) == body }
  claim if file == header(body, :adding) + body + unfinished { body_in(file) == body }
}

pub proof fn no_cut_goes_unnoticed(body: [u8], size: Size) {
  claim if size < contents(body).size { body_in(contents(body)[..size]) is none }
}
