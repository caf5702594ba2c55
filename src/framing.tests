const start = 20
const sample: List<Text> = ["first", "", "the last"]

fn written(records: [Text]) -> List<u8> {
  var bytes = List<u8>()
  for record in records {
    bytes.append(frame(record, start + bytes.size))
    bytes.append(seal(start + bytes.size))
  }

  bytes
}

fn Contents.texts(self) -> List<Text> { @records.map(record => record.utf8_lossy()) }

test "records read back" (records: List<Text>) {
  bytes = written(records)
  contents = read(bytes, start)
  expect contents.texts() == records
  expect contents.end == start + bytes.size and not contents.needs_seal
}

test "a torn write loses only the record that it was writing" {
  (before, whole) = (written(sample[..2]), written(sample))
  garbage = each(0, 40)
  frame_end = whole.size - seal_size
  for size in before.size..whole.size {
    var bytes = copy whole[..size]
    bytes.grow_by(garbage, 'x')
    contents = read(bytes, start)
    if size < frame_end {
      expect contents.texts() == sample[..2] and contents.end == start + before.size
      expect not contents.needs_seal
    } else {
      expect contents.texts() == sample and contents.end == start + frame_end
      expect contents.needs_seal
    }
  }
}

test "zeros aren't a record" {
  expect read(List.filled(64, u8(0)), start).records.is_empty()
}

test "a flipped bit never loses or changes a record unnoticed" {
  whole = written(sample)
  for at in 0..whole.size {
    for bit in 0..8 {
      var bytes = copy whole
      bytes[at] ^= u8(1 << bit)
      if at < whole.size - seal_size {
        expect read(bytes, start) fails Damaged { .. }
      } else {
        expect read(bytes, start).texts() == sample
      }
    }
  }
}
