// What has been printed, and how far that goes. It's kept apart from the search, which can be busy
// with one window for hours, so that the output can be closed at any moment.
import big { Nat }
import io
import system
import tasks
import ./piece { Piece }
import ./request { Request }
import ./summary { Summary }
import ./transcript { Transcript }

// How long a slow reader gets to take the last lines after a signal.
pub const grace = 1m

// A signal that ends the reader too may be noticed a little before the reader goes, or after.
const settling_time = 100ms

// A pipe takes all of a write this small, or none of it. So what it took is known even if it
// closes.
const atomic_bytes = 4096

const changed = tasks.Notify.new()

pub locked port Output = Printer {
  begin,
  finish,
  lose,
  reach,
  stop,
  close,
  is_file,
  is_stopped,
  is_over,
}

pub locked type Printer {
  request: Request,
  goes_to_file: Bool,
  transcript: Transcript,
  delivery: Delivery = :done,
  has_signal: Bool = false,
  is_closed: Bool = false,
}
  claim @is_closed or @delivery is not :lost(_, _)

// What has become of the transcript's last piece. Unless that's all written, the transcript is
// ahead of the output, so this has the summary of the lines that were written whole.
type Delivery = done | pending(Summary) | lost(Summary, io.Error)

fn Printer.written(self) -> Summary {
  match @delivery {
    :done => @transcript.summary
    :pending(written) | :lost(written, _) => written
  }
}

// Nothing more can be printed.
pub data Closed {}

pub fn Printer.new(request: Request, goes_to_file: Bool = false) -> Printer {
  transcript = Transcript(request.searched, request.selection, request.first)
  Printer { request, goes_to_file, transcript }
}

// Checks a piece that's about to be written.
pub fn Printer.begin(edit self, piece: Piece) fails Closed {
  claim fails == old @is_closed and identical(@written(), (old self).written())
  claim if succeeds { Transcript.add returned _ }

  if @is_closed { fail Closed {} }
  @delivery = :pending(@written())
  @transcript.add(piece)
}

// Records that all of that piece has been written.
pub fn Printer.finish(edit self) {
  require @delivery is :pending(_)
  claim identical(@written(), @transcript.summary)

  @delivery = :done
  if @is_over() { changed.wake_all() }
}

// Records that only its `start` could be written.
pub fn Printer.lose(edit self, start: Str, error: io.Error) {
  var written = @written()
  written.add_whole_lines(start)
  (@delivery, @is_closed) = (:lost(written, error), true)
  changed.wake_all()
}

// Records that every line up to this sum has been added.
pub fn Printer.reach(edit self, sum: Nat) fails Closed {
  require @delivery is not :pending(_)
  claim if succeeds { @written().searched_to == sum }

  // The range never passes a line that was lost.
  claim if old @delivery is :lost(_, _) { identical(@written(), (old self).written()) }

  if @is_closed { fail Closed {} }
  @transcript.reach(sum)
  if @is_over() { changed.wake_all() }
}

// Records that a signal has come. A piece that's on its way may still be finished.
pub fn Printer.stop(edit self) {
  (@has_signal, @is_closed) = (true, true)
  changed.wake_all()
}

pub fn Printer.is_file(self) -> Bool { @goes_to_file }
pub fn Printer.is_stopped(self) -> Bool { @has_signal }

pub fn Printer.is_over(self) -> Bool {
  @delivery is not :pending(_)
    and (@is_closed or @transcript.summary.searched_to.compare(@request.last) >= 0)
}

pub data Ending { closing_lines: Text, is_within_line: Bool, loss: io.Error? }

pub fn Printer.close(edit self) -> Ending {
  claim @is_closed

  @is_closed = true
  written = @written()
  Ending {
    closing_lines: written.closing_lines(@request.asked, @request.first, @request.last),
    is_within_line: written.is_within_line(),
    loss: match @delivery {
      :done => none
      :pending(_) => output_error(:busy)
      :lost(_, error) => error
    },
  }
}

// Prints the search's next lines.
pub fn add(piece: Piece) {
  // No line is printed unchecked, or after the closing lines.
  claim before write(_) { Output.begin returned _ }

  // A piece isn't counted until it has been written.
  claim before Output.finish() { write(piece.text()) returned _ }

  Output.begin(piece)
  write(piece.text()) catch cut {
    Output.lose(piece.text()[..cut.written_bytes], cut.error)
    fail Closed {}
  }

  Output.finish()
}

pub fn is_stdout_a_file() -> Bool {
  stat = io.stat("/dev/stdout") catch _ { return false }  // This only affects speed.
  stat is some(found) and found.kind is :file
}

data CutOff { written_bytes: Size, error: io.Error }

fn write(text: Str) {
  is_file = Output.is_file()
  var done: Size = 0
  while done < text.size {
    // Small writes to a file are far slower, and it has no reader that could pause or go away.
    part = if is_file { text[done..] } else { atomic_start(text[done..]) }
    match Stdout.write_unbuffered(part, 0) {
      :done => done += part.size
      :torn(bytes) => fail CutOff { written_bytes: done + bytes, error: output_error(:canceled) }
      :failed(reason) => fail CutOff { written_bytes: done, error: output_error(reason) }
      else => fail CutOff { written_bytes: done, error: output_error(:canceled) }
    }
  }
}

// It ends with a line if it can, so that a paused reader is seldom left with part of one.
fn atomic_start(text: Str) -> Str {
  start = text.first_bytes(atomic_bytes)
  if start.find_last('\n') is some(end) { start[..end + 1] } else { start }
}

fn output_error(reason: system.FsError) -> io.Error { io.Error { path: "standard output", reason } }

// Runs `work`. If this task is canceled, as it is by a signal, that only stops the output. The
// work's waits are canceled once the reader has had its grace.
pub fn with_grace<E>(work: fn() fails E) {
  tasks.cancel_when(
    () => tasks.uncanceled(forever, () => tasks.cancel_when(work, wait_out_grace)),
    () => {
      _ = tasks.sleep(forever)
      Output.stop()
    },
  )
}

fn wait_out_grace() {
  if changed.wait_until(() => Output.is_stopped()) { _ = tasks.sleep(grace) }
}

// Waits until the search has ended or been stopped, and prints what has been searched. If output
// was lost, a stopped search says that on standard error, and any other fails.
pub fn close() {
  if not changed.wait_until(() => Output.is_over()) {
    // The grace is over. The canceled write is about to say how far it got, unless it's stuck.
    _ = tasks.uncanceled(2s, () => changed.wait_until(() => Output.is_over()))
  }

  if Output.is_stopped() { _ = tasks.sleep(settling_time) }
  ending = Output.close()
  ending.print() catch error {
    if not changed.wait_until(settling_time, () => Output.is_stopped()) { fail error }
    io.print_error("equal-sums: the output may lack its last lines, or end partway through one")
    io.print_error(ending.closing_lines.trim_end())
  }
}

fn Ending.print(self) {
  if @loss is some(error) { fail error }
  text = if @is_within_line { " ...\n{@closing_lines}" } else { @closing_lines }
  write(text) catch cut { fail cut.error }
}
