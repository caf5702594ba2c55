// The file that holds all of a database, as a list of records that only grows. Several processes
// can share it, by taking turns.
//
// After a failed sync, what a killed process left unsynced still reads back, but no later sync
// saves it. So a failed sync leaves a mark beside the journal, and nobody takes a turn until the
// journal has been written out afresh.
import io
import unix { Stderr }
import ./framing
import ./turns

const signature = "vend journal 1\n"

// The journal's contents can't be trusted, so nothing is read from it or added to it.
pub type Unusable = not_a_journal | damaged(offset: Int) | replaced | unsynced | unreported

// `end` is how far this process has read. A turn leaves no bookmark if the file changed under it.
pub type Journal {
  path: Path,
  mark: Path,
  queue: turns.Queue,
  end: Size,
  bookmark: io.Bookmark?,
  has_had_turn: Bool = false,
}
  claim @has_had_turn or @end == signature.size

// Other processes wait until it's finished.
pub unique type Turn { log: io.Appender, place: turns.Place? }

// Creates the folder and the journal if they're missing.
pub fn open(folder: Path) -> Journal {
  path: Path = "{folder}/journal"
  mark: Path = "{folder}/sync-failed"
  io.make_folders(folder)
  if not io.exists(path) {
    io.save_new(path, signature) catch io.Error { reason: :exists, .. } {}
  }

  // Whoever created the journal may have been killed before its name was durable.
  io.sync(folder)
  check_signature(io.open(path))
  if io.exists(mark) { rewrite(folder, path, mark) }
  Journal { path, mark, queue: turns.Queue.new(folder), end: signature.size, bookmark: none }
}

fn rewrite(folder: Path, path: Path, mark: Path) {
  claim before io.remove(_, _) { io.save returned _ }

  // Another process may be doing this too, and may add records once it has finished.
  _lock = io.lock("{folder}/")
  if not io.exists(mark) { return }
  io.save(path, io.read(path))
  io.remove(mark)
}

fn check_signature(file: io.File) {
  if file.read_exact(0, signature.size) is not some(found) or found != signature.bytes {
    fail Unusable.not_a_journal
  }
}

// Waits for a turn, and passes `load` each record that this process hasn't seen. They're all
// durable when it returns, so they may be reported to a client.
pub fn Journal.start_turn<E>(edit self, load: fn([u8]) fails E) -> Turn {
  // Once it has taken in a record, it only goes on in a file that still has it.
  claim if succeeds and old @end > signature.size { result.log.change is :same | :grown(_) }

  // It says how much it's cutting off before it does so, since it could be killed in between.
  claim before io.Appender.cut_to(log, size) {
    size >= log.size
      or (last Stderr.write(said) returned :done
        and said == "vend: cut {log.size - size} bytes off the end of the journal\n".bytes)
  }

  place = @queue.wait()
  var log = io.open_appender(@path, @bookmark.take())
  if (@has_had_turn and log.change is :other) or log.size < @end { fail Unusable.replaced }
  if not @has_had_turn { check_signature(log.file) }
  if io.exists(@mark) { fail Unusable.unsynced }

  unread = log.file.read_exact(@end, log.size - @end) else fail Unusable.replaced
  contents = framing.read(unread, @end) catch e { fail Unusable.damaged(e.offset) }
  for record in contents.records { load(record) }
  if contents.end < log.size and not report_cut(log.size - contents.end) {
    fail Unusable.unreported
  }

  log.cut_to(contents.end)
  if contents.needs_seal { @seal(edit log) }
  Turn { log, place }
}

// What's cut off may be a commit that was damaged, since that looks the same as a torn write.
// Returns false if the warning couldn't be written.
fn report_cut(count: Int) -> Bool {
  Stderr.write("vend: cut {count} bytes off the end of the journal\n") is :done
}

// Adds the record, if there is one. If this fails, the record may or may not have been added.
pub fn Journal.finish_turn(edit self, take turn: Turn, record: [u8]?) {
  // The record is written in its frame, and synced after that.
  claim if succeeds and record is some(bytes) {
    any io.Appender.add(_, added) returned _ { added == framing.frame(bytes, (old turn).log.size) }
  }

  claim if succeeds {
    after io.Appender.add(_, _) returned _ { io.Appender.sync returned _ }
  }

  var log = take turn.log
  if record is some(bytes) {
    log.add(framing.frame(bytes, log.size))
    @seal(edit log)
  }

  @end = log.size
  @has_had_turn = true
  @bookmark = log.into_bookmark()
}

fn Journal.seal(self, edit log: io.Appender) {
  // A seal vouches for what's before it, so it mustn't reach the disk first.
  claim before io.Appender.add(_, _) { io.Appender.sync returned _ }
  claim if succeeds { log.synced_size == log.size }

  @sync(edit log)
  log.add(framing.seal(log.size))
  @sync(edit log)
}

fn Journal.sync(self, edit log: io.Appender) {
  log.sync() catch failure {
    // The mark needn't outlast a power cut, after which only what's on the disk reads back.
    _ = io.open_to_write(@mark, durable: false)

    // The failed sync has taken back what this turn had added.
    if log.synced_size < log.size { _ = report_cut(log.size - log.synced_size) }
    fail failure
  }
}
