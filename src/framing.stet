// The bytes of the journal. Each record is in a frame, and a seal follows each frame.
//
//     frame: the record's size (8 bytes), a checksum (4 bytes), the record
//     seal:  a marker (8 bytes), the seal's own offset in the file (8 bytes)
//
// A seal is only written once its frame has been synced. So bytes that can't be read are damage if
// a seal follows them, wherever that seal was written. Without seals, a damaged last record would
// look torn, and dropping it could forget that a sale had committed.
import crc

const header_size = 12

// No record has these bytes, since 0xff isn't UTF-8 and no number is saved with it at both ends.
const seal_marker: [u8; 8] = [0xff, 's', 'e', 'a', 'l', 'e', 'd', 0xff]
const seal_size = 16

pub data Damaged { offset: Int }

// `end` is the offset at which a torn write starts, or else the file's end. `needs_seal` says that
// the last record's writer stopped before it had sealed that record.
pub data Contents { records: List<[u8]>, end: Size, needs_seal: Bool }

pub fn frame(record: [u8], offset: Size) -> List<u8> {
  concat([u64(record.size).le_bytes()[..], checksum(record, offset).le_bytes()[..], record])
}

pub fn seal(offset: Size) -> List<u8> { concat([seal_marker[..], u64(offset).le_bytes()[..]]) }

// It covers the offset, so that neither zeros nor a frame from elsewhere can pass for a record.
fn checksum(record: [u8], offset: Size) -> u32 {
  crc.crc32c(crc.crc32c(0, u64(offset).le_bytes()), record)
}

// `bytes` is the file from the offset `start` to its end.
pub fn read(bytes: [u8], start: Size) -> Contents fails Damaged {
  var records = List<[u8]>(), at = 0, needs_seal = false
  while not needs_seal and record_in(bytes[at..], start + at) is some(record) {
    records.push(record)
    at += header_size + record.size
    if bytes[at..].starts_with(seal(start + at)) { at += seal_size } else { needs_seal = true }
  }

  if not may_be_torn(bytes[at..], start + at, needs_seal) { fail Damaged { offset: start + at } }
  Contents { records, end: start + at, needs_seal }
}

fn record_in(bytes: [u8], offset: Size) -> [u8]? {
  size = try Size.of(try bytes.le64(0))
  record = try bytes.slice(header_size, header_size + size)
  if bytes.le32(8) == checksum(record, offset) { record } else { none }
}

// `rest` is what couldn't be read, from the offset `start`. A torn write leaves no more than the
// seal that's needed and the frame that's due next, each in its own place. Any other seal or frame
// was written after these bytes had been synced, and may have been moved since.
fn may_be_torn(rest: [u8], start: Size, needs_seal: Bool) -> Bool {
  if rest.find_last_bytes(seal_marker) is some(at) and (at > 0 or not needs_seal) { return false }

  // The last frame may have no seal yet, so only its checksum can show that it's one.
  due = if needs_seal { start + seal_size } else { start }
  for at in 0..rest.size {
    if start + at != due
        and (record_in(rest[at..], due) else record_in(rest[at..], start + at)) is not none {
      return false
    }
  }

  true
}
