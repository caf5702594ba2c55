const start = 20
const sample: List<Text> = ["first", "", "the last"]

fn written(records: [Text]) -> List<u8> {
  var bytes = List<u8>()
  for record in records {
    bytes.append(frame(record, start + bytes.size))
    bytes.append(seal(start + bytes.size))
  }

  bytes
}

fn Contents.texts(self) -> List<Text> { @records.map(record => record.utf8_lossy()) }

test "records read back" (records: List<Text>) {
  bytes = written(records)
  contents = read(bytes, start)
  expect contents.texts() == records
  expect contents.end == start + bytes.size and not contents.needs_seal
}

test "a torn write loses only the record that it was writing" {
  (before, whole) = (written(sample[..2]), written(sample))
  garbage = each(0, 40)
  frame_end = whole.size - seal_size
  for size in before.size..whole.size {
    var bytes = copy whole[..size]
    bytes.grow_by(garbage, 'x')
    contents = read(bytes, start)
    if size < frame_end {
      expect contents.texts() == sample[..2] and contents.end == start + before.size
      expect not contents.needs_seal
    } else {
      expect contents.texts() == sample and contents.end == start + frame_end
      expect contents.needs_seal
    }
  }
}

test "zeros aren't a record" {
  expect read(List.filled(64, u8(0)), start).records.is_empty()
}

test "a flipped bit never loses or changes a record unnoticed" {
  whole = written(sample)
  for at in 0..whole.size {
    for bit in 0..8 {
      var bytes = copy whole
      bytes[at] ^= u8(1 << bit)
      if at < whole.size - seal_size {
        expect read(bytes, start) fails Damaged { .. }
      } else {
        expect read(bytes, start).texts() == sample
      }
    }
  }
}

// Replaces the bytes from `from` to `to`.
fn spliced(bytes: [u8], from: Size, to: Size, added: [u8]) -> List<u8> {
  concat([bytes[..from], added, bytes[to..]])
}

test "whatever is added, lost or changed before an intact record, it's refused as damage" (
  earlier: List<Text>,
  last: Text,
  ends: (u16, u16),
  added: List<u8>,
) {
  (before, whole) = (written(earlier), written(earlier + [last]))
  (one, other) = (Int(ends.0) % (before.size + 1), Int(ends.1) % (before.size + 1))
  bytes = spliced(whole, min(one, other), max(one, other), added)
  if bytes != whole { expect read(bytes, start) fails Damaged { .. } }
}

test "any stretch that's lost or repeated before the last record is damage, whole records too" {
  (before, whole) = (written(sample[..2]), written(sample))
  for to in 1..=before.size {
    for from in 0..to {
      expect read(spliced(whole, from, to, []), start) fails Damaged { .. }
      expect read(spliced(whole, to, to, whole[from..to]), start) fails Damaged { .. }
    }
  }
}

test "a byte that's added or lost is damage, even if the last record isn't sealed yet" {
  (before, whole) = (written(sample[..2]), written(sample))
  unsealed = whole[..whole.size - each(1..=seal_size)]
  for at in 0..before.size {
    expect read(spliced(unsealed, at, at + 1, []), start) fails Damaged { .. }
    expect read(spliced(unsealed, at + 1, at + 1, "x"), start) fails Damaged { .. }
  }
}

test "a byte that's added to the last record or lost from it is damage, since it was sealed" {
  (before, whole) = (written(sample[..2]), written(sample))
  for at in before.size..whole.size - seal_size {
    expect read(spliced(whole, at, at + 1, []), start) fails Damaged { .. }
    expect read(spliced(whole, at, at, "x"), start) fails Damaged { .. }
  }
}

test "a record and its seal that are overwritten are damage, even before an unsealed record" {
  var bytes = written(sample)
  for edit byte in bytes[written(sample[..1]).size..written(sample[..2]).size] { byte = 0 }
  expect read(bytes[..bytes.size - seal_size], start) fails Damaged { .. }
}

// A writer that's killed may leave its seal unsynced, while the next one adds a frame.
test "a power cut that keeps a frame and loses the seal before it has only torn the end" {
  frame_end = written(sample[..2]).size - seal_size
  var bytes = written(sample)
  for edit byte in bytes[frame_end + each(0..9)..frame_end + seal_size] { byte = 0 }
  contents = read(bytes[..bytes.size - seal_size], start)
  expect contents.texts() == sample[..2] and contents.end == start + frame_end
}
