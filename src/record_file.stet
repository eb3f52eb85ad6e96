// A record on the disk, which one judging at a time may add to.
import io
import ./record
import ./scorecard { Verdict }

// Another judging has the record.
pub data InUse {}

pub type RecordFile {
  // Those of every sitting so far.
  pub readonly verdicts: List<Verdict>,
  // This holds a lock, which ends with the program, however that ends.
  log: io.Appender,
  // All that the file should hold, including any line that was cut off.
  contents: List<u8>,
  // How many of those bytes count, as in a Record.
  counted_bytes: Size,
}

// Opens the record of these jars, and starts it if it's missing or empty.
pub fn open(path: Path, names: [Text]) -> RecordFile {
  // Opening changes no file but an empty one, so a file that's refused is left as it was.
  claim never uses files except [files.read, io.open_appender, io.save, io.Appender.sync]
  claim before io.save(_, _) {
    any lock(_) returned locked { locked.size == 0 }
  }

  claim before io.Appender.sync(_) { record.parse returned _ }

  // Later changes are measured against the very bytes that the verdicts were read from.
  claim if succeeds {
    last io.File.read_all returned found and result.contents == found
  }

  claim before record.parse(parsed, _) { last io.File.read_all returned found and parsed == found }

  var log = lock(path)
  if log.size == 0 {
    // Part of a heading would be refused for good, so it's saved whole. That makes a new file,
    // which needs its own lock. The old lock keeps other runs from saving over it meanwhile.
    io.save(path, record.heading(names))
    log = lock(path)
  }

  contents = log.file.read_all()
  found = record.parse(contents, names)

  // The last sitting may have been killed between writing a verdict and syncing it.
  log.sync()
  RecordFile { verdicts: found.verdicts, log, contents, counted_bytes: found.counted_bytes }
}

fn lock(path: Path) -> io.Appender {
  io.open_appender(path, wait: 0s) catch io.Error { reason: :busy, .. } { fail InUse {} }
}

// Adds the next tasting's verdict, in place of any line that was cut off. Once this returns, it's
// safely on the disk. It fails with `changed` if anything else has changed the record.
pub fn RecordFile.add(edit self, verdict: Verdict) {
  // Nothing is cut or added unless the file was just read, and held what this judging left in it.
  claim never uses files except [files.read, io.Appender.cut_to, io.Appender.add, io.Appender.sync]
  claim before io.Appender.cut_to(_, _) {
    last io.File.read_all returned found and found == old @contents
  }

  claim before io.Appender.add(_, _) {
    last io.File.read_all returned found and found == old @contents
  }

  claim before io.Appender.cut_to(_, size) { size == old @counted_bytes }
  claim if succeeds {
    @counted_bytes == @log.size and @log.synced_size == @log.size
  }

  claim if succeeds {
    line = record.verdict_line(@verdicts.size, verdict).bytes + ['\n']
    @verdicts == old @verdicts + [verdict]
      and @contents == (old @contents).first_items(old @counted_bytes) + line
      and @counted_bytes == old @counted_bytes + line.size
      and @log.added.size >= line.size
      and @log.added[@log.added.size - line.size..] == line
  }

  // The appender notices a file that's moved or resized, but not one that's written over. A copy
  // can keep the file's time too, so only its bytes will tell.
  if @log.file.read_all() != @contents { fail @log.file.error(:changed) }
  @log.cut_to(@counted_bytes)

  // A power cut can keep the end of a write and lose its start. So the ending, which makes the line
  // count, waits until the rest is safe.
  text = record.verdict_line(@verdicts.size + 1, verdict)
  @log.add(text)
  @log.sync()
  @log.add("\n")
  @log.sync()

  @contents.truncate(@counted_bytes)
  @contents.extend(text + "\n")
  @counted_bytes = @log.size
  @verdicts.push(verdict)
}
