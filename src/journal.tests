import system { FakeDisk }
import tasks

with Fs, Disk, FileInfo, FileControl = FakeDisk.new()

// Takes a turn, and returns the records that were new.
fn Journal.add(edit self, record: Str?) -> List<Text> {
  var seen = List<Text>()
  turn = @start_turn(bytes => seen.push(bytes.utf8_lossy()))
  @finish_turn(turn, record?.bytes)
  seen
}

fn stored() -> List<Text> {
  var journal = open("db")
  journal.add(none)
}

test "each process sees what the others have added, once" {
  var first = open("db"), second = open("db")
  expect first.add("a") == []
  expect second.add("b") == ["a"]
  expect second.add("c") == []
  expect first.add(none) == ["b", "c"]
  expect stored() == ["a", "b", "c"]
}

test "a power loss keeps every record that was acknowledged" {
  var journal = open("db"), is_acknowledged = true
  _ = journal.add("a")
  Disk.power_loss_after = each(0..8)
  _ = journal.add("b") catch _ { is_acknowledged = false }
  Disk.restart(each(0..10))

  survivors = stored()
  expect survivors == ["a", "b"] or (survivors == ["a"] and not is_acknowledged)
  journal = open("db")
  _ = journal.add("c")
  expect stored() == survivors + ["c"]
}

test "a killed writer's record is made durable before anyone acts on it" {
  _ = open("db")
  io.open_to_write("db/journal").write_at(signature.size, framing.frame("a", signature.size))
  expect stored() == ["a"]
  Disk.restart(each(0..10))
  expect stored() == ["a"]
}

test "a process carries on after another has cut off a torn write" {
  var first = open("db"), second = open("db")
  _ = first.add("a")
  io.open_to_write("db/journal").add("torn")
  record: Str? = each(none, "b")
  expect second.add(record) == ["a"]
  expect first.add("c") == if record is none { List<Text>() } else { ["b"] }
}

test "a damaged or foreign file is refused, and left as it is" {
  var journal = open("db")
  _ = journal.add("a")
  var bytes = io.read("db/journal")
  bytes[signature.size + 12] = 'b'
  io.save("db/journal", bytes)
  expect stored() fails Unusable.damaged(signature.size)
  expect io.read("db/journal") == bytes

  foreign = each("", "Dear diary, today I sold a voucher.")
  io.save("db/journal", foreign)
  expect stored() fails Unusable.not_a_journal
  expect io.read_text("db/journal") == foreign
}

test "a process stops if an older journal is restored under it" {
  var journal = open("db")
  backup = io.read("db/journal")
  _ = journal.add("a")
  io.save("db/journal", backup)
  var other = open("db")
  if each(false, true) { _ = other.add("a longer record") }
  expect journal.add("b") fails Unusable.replaced
}

test "a process stops if its journal is replaced during a turn that only reads" {
  var journal = open("db"), other = open("other")
  _ = journal.add("a")
  _ = other.add("b")
  turn = journal.start_turn(_ => {})
  io.copy_file("other/journal", "db/journal")
  journal.finish_turn(turn, none)
  expect journal.add("c") fails Unusable.replaced
}

test "a foreign file that arrives before the first turn is refused" {
  var journal = open("db")
  io.save("db/journal", "Dear diary, today I sold a voucher.")
  expect journal.add("a") fails Unusable.not_a_journal
}

type Stage = before_any_turn | between_turns | while_reading | while_writing
type Substitute = foreign | older | same_size | longer

test "whenever a file takes the journal's place, it's either read in full or left as it is" {
  (stage, substitute) = (each(Stage.all), each(Substitute.all))
  var other = open("other"), journal = open("db")
  records: List<Text> = match substitute {
    :foreign | :older => []
    :same_size => ["b"]
    :longer => ["b", "c"]
  }

  for record in records { _ = other.add(record) }
  if substitute is :foreign { io.save("other/journal", "Dear diary. ".repeat(9)) }

  if stage is not :before_any_turn { _ = journal.add("a") }
  turn: Turn? = if stage is :while_reading | :while_writing {
    journal.start_turn(_ => {})
  } else {
    none
  }

  io.copy_file("other/journal", "db/journal")
  match take turn {
    none => {}
    some(held) => if stage is :while_writing {
      expect journal.finish_turn(held, "x".bytes) fails io.Error { reason: :changed, .. }
    } else {
      journal.finish_turn(held, none)
    }
  }

  if stage is :before_any_turn and substitute is not :foreign {
    expect journal.add("z") == records
  } else {
    if stage is :before_any_turn {
      expect journal.add("z") fails Unusable.not_a_journal
    } else {
      expect journal.add("z") fails Unusable.replaced
    }

    expect io.read("db/journal") == io.read("other/journal")
  }
}

test "a killed writer's record isn't reported and then lost, if the first sync of it fails" {
  record = "a".repeat(5000)
  var journal = open("db")
  io.open_to_write("db/journal").add(framing.frame(record, signature.size))
  Disk.failing_syncs = 1
  expect journal.add(none) fails io.Error { .. }

  expect stored().size == 1
  Disk.restart(each(0..10))
  expect stored().size == 1
}

// How far a writer had got when it was killed.
type Kill = in_frame | after_frame | in_seal | after_seal

fn write_until(kill: Kill, record: Str) {
  file = io.open_to_write("db/journal")
  frame = framing.frame(record, file.size())
  file.add(if kill is :in_frame { frame[..frame.size - 1] } else { frame[..] })
  if kill is :in_frame | :after_frame { return }
  file.sync()
  file.add(framing.seal(file.size()).first_items(if kill is :in_seal { 12 } else { 16 }))
}

test "what's been reported survives a power cut, wherever a kill and a failed sync came" {
  var survivor = open("db"), reported = survivor.add("a") + ["a"]

  // The disk's first block ends after the seal, in it, or in the frame.
  write_until(each(Kill.all), "b".repeat(each(1, 4032, 5000)))
  var unlucky = open("db")
  Disk.syncs_before_failure = each(0..4)
  _ = unlucky.add("c") catch _ {}
  Disk.syncs_before_failure = none

  if each(true, false) {
    reported += (survivor.add("d") + ["d"]) catch Unusable(_) { [] }
  } else {
    var newcomer = open("db")
    reported = newcomer.add("d") + ["d"]
  }

  Disk.restart(each(0..4))
  expect stored().first_items(reported.size) == reported
}

test "processes that all find a failed sync's mark lose none of each other's records" {
  set_time_limit(120s)
  var journal = open("db")
  _ = journal.add("a")
  Disk.failing_syncs = 1
  expect journal.add("b") fails io.Error { .. }

  records: List<Text> = ["c", "d", "e"]
  added = simulate(() => tasks.map(records, record => {
    var racer = open("db") catch _ { return false }
    _ = racer.add(record) catch _ { return false }
    true
  }))

  Disk.restart(0)
  survivors = stored()
  expect survivors.first() == "a"
  for at, record in records { expect survivors.has(record) or not added[at] }
}

test "a failed sync says how much of its own writing it took back" {
  var journal = open("db")
  _ = journal.add("a")
  frame_end = io.read("db/journal").size + framing.frame("b", 0).size
  synced = each(0, 1)  // The sync fails after the frame, or after its seal.
  Disk.syncs_before_failure = synced
  expect journal.add("b") fails io.Error { .. }

  cut = frame_end + synced * framing.seal(0).size - io.read("db/journal").size
  expect Stderr.write.calls.map(call => call.args.bytes.utf8_lossy())
    == ["vend: cut {cut} bytes off the end of the journal\n"]
}

test "a torn end is left in place until its cut can be reported" {
  _ = open("db")
  io.open_to_write("db/journal").add("torn")
  Stderr.write.answer_next(:failed(:full))
  expect stored() fails Unusable.unreported
  expect io.read_text("db/journal") == "{signature}torn"

  expect stored() == []
  expect io.read_text("db/journal") == signature
}

// When a run asked for a turn, and when it got it.
data Wait { start: MonotonicTime, end: MonotonicTime }

fn take_turns(count: Int, length: Duration, pause: Duration) -> List<Wait> {
  var journal = open("db"), waits = List<Wait>()
  for _ in 0..count {
    if pause > 0s { _ = tasks.sleep(pause) }
    start = Clock.monotonic()
    turn = journal.start_turn(_ => {})
    waits.push(Wait { start, end: Clock.monotonic() })
    _ = tasks.sleep(length)
    journal.finish_turn(turn, "a".bytes)
  }

  waits
}

// How many of the other run's turns began during this wait.
fn Wait.passed_by(self, other: [Wait]) -> Int { other.count(turn => @start < turn.end < @end) }

test "a till's line doesn't wait for the whole of another run's script" {
  _ = open("db")
  runs: List<(Int, Duration, Duration)> = [(60, 100ms, 0s), (4, 1ms, 250ms)]
  [script, till] = tasks.map(runs, ((count, length, pause)) => take_turns(count, length, pause))
    else panic("there are two")
  for wait in till { expect wait.passed_by(script) <= 1 }
}

table Pace | time: Duration {
  quick    | 5ms
  usual    | 90ms
  slow     | 1300ms
}

type Habits = List<(Pace, Pace?)> where 2 <= it.size <= 5

// Each run has a length for its turns, and may pause between them. A tie can cost one more turn.
test "however many runs share the journal, a wait lasts two turns of each other run at most" (
  habits: Habits,
) {
  set_time_limit(120s)
  _ = open("db")
  runs = tasks.map(habits, ((length, pause)) => take_turns(4, length.time, pause?.time else 0s))
  for waits in runs {
    for wait in waits { expect runs.all(other => wait.passed_by(other) <= 2) }
  }

  expect stored().size == 4 * habits.size
}

test "a run that can't use the queue still gets its turns" {
  io.make_folders("db/queue")
  var journal = open("db")
  _ = journal.add("a")
  expect stored() == ["a"]
}

test "a run that waits long says so once, and goes on as soon as the one in its turn is gone" {
  var stuck = open("db")
  var turn: Turn? = stuck.start_turn(_ => {})
  (_, waits) = tasks.all(
    () => {
      _ = tasks.sleep(25s)
      _ = turn.take()
    },
    () => take_turns(1, 0s, 0s),
  )

  expect 25s <= waits[0].end - waits[0].start <= 25s + 20ms
  expect Log.line.calls.map(call => "{call.args.s}")
    == ["waiting for the lock on db/journal: end the run that has it"]
}
