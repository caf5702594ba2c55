// Gives the next turn at the journal to the run that has waited longest. The journal's own lock
// keeps runs apart, but it goes to whoever tries first, which is nearly always the run that just
// had it.
//
// The queue is made of locks on an empty file, so a run that's killed leaves it at once. The run
// whose turn it is locks the first byte. The later offsets are divided into rows, one for each tick
// of the clock. A waiting run locks the start of the current row, a byte for each millisecond that
// it has waited, and stands back while another's lock is longer. A run that's suspended doesn't
// move on to new rows, so it soon stops counting.
import clock { Timer }
import io
import system { Disk }

const tick = 200ms
const row_count = 1 << 20
const row_size = 1 << 40
const warning_time = 10s

// Handing over can take longer than a quick line, so a run stays at the front for this long.
const time_at_front = 2ms

pub type Queue { folder: Path, at_front_until: MonotonicTime }

// The next run goes ahead once this is dropped.
pub type Place { file: io.File }

pub fn Queue.new(folder: Path) -> Queue {
  Queue { folder, at_front_until: MonotonicTime.distant_past() }
}

// Waits until the runs that came earlier have had their turns. Returns none if the queue can't be
// used, as in a folder that's read-only, and then turns come in no order.
pub fn Queue.wait(edit self) -> Place? {
  file = io.open_to_write("{@folder}/queue", durable: false) catch _ { return none }
  start = Clock.monotonic()
  var now = start, has_warned = false
  loop {
    waited = now - start
    if now < @at_front_until or not has_longer_wait(file, waited) {
      match Disk.lock(file.handle, 0, 1, :exclusive) {
        :done => break
        :failed(:busy) => {}
        :failed(_) => return none
      }
    }

    show_wait(file, waited)
    if waited >= warning_time and not has_warned {
      Log.line("waiting for the lock on {@folder}/journal: end the run that has it")
      has_warned = true
    }

    // The journal is idle until the next run wakes, so a short wait is checked more often.
    :woke = Timer.sleep((waited / 50).clamp(100us, 10ms)) else return none
    now = Clock.monotonic()
  }

  if now >= @at_front_until { @at_front_until = now + time_at_front }
  Place { file }
}

fn row_at(time: Moment) -> Int {
  (1 + (time.ms() / tick.ms()).floor_mod(row_count)) * row_size
}

fn has_longer_wait(file: io.File, waited: Duration) -> Bool {
  Disk.is_locked(file.handle, row_at(Clock.now()) + waited.ms(), 1) is :locked
}

// It locks the next row too, so that it's still seen just after a tick. A failure here only costs
// this run its place.
fn show_wait(file: io.File, waited: Duration) {
  if waited < 1ms { return }
  now = Clock.now()
  for time in [now, now + tick] {
    _ = Disk.lock(file.handle, row_at(time), waited.ms(), :shared)
  }

  _ = Disk.lock(file.handle, 0, row_at(now), :unlock)
}
