import system { FakeStdout }
import tasks
import unix { Stderr }
import ./budget { Capacity }
import ./model
import ./question { Question }
import ./search { Progress, Search }
import ./split { Planner }
import ./stages { Stage }
import ./sum_lines { Selection }

type Room = Int where 1 <= it <= 40

with Stdout = FakeStdout.new(), Stderr = unix.FakeStderr.new()

const squares = Question { exponent: 2, left_terms: 3, right_terms: 3, limit: 8 }

fn new_printer(selection: Selection? = none) -> Printer {
  Printer(Request(squares, squares, Nat.from_u64(1), squares.largest_sum(), selection))
}

// Other tasks can run before each call of the output. With little room, a sum takes several.
fn search_squares(ways: Room, text_bytes: Int, selection: Selection? = none) {
  capacity = Capacity { workers: 2, class_sums: 200, runs: 200, ways, text_bytes, sums: 200 }
  progress = Progress(squares, Nat.from_u64(1), selection)
  stage = Stage { question: squares, capacity }
  var search = Search(progress, stage, squares.largest_sum(), Planner(squares))
  while not search.is_done() {
    search.advance(
      _ => {},
      piece => {
        _ = tasks.yield_now()
        add(piece)
      },
    )

    _ = tasks.yield_now()
    Output.reach(search.searched_to)
  }
}

fn close_after(turns: Int, ways: Room, text_bytes: Int, selection: Selection?) {
  with Output = new_printer(selection) {
    _ = tasks.all(
      () => {
        search_squares(ways, text_bytes, selection) catch Closed {} {}
      },
      () => {
        for _ in 0..turns { _ = tasks.yield_now() }
        Output.stop()
        close()
      },
    )
  }
}

fn first_number(text: Str) -> Int { text.cut(' ').0.to_int() else panic("it starts with one") }

// Returns the value that the closing lines give an option, to go on with.
fn advised(closing: Str, option: Str) -> Int? {
  closing.cut_text(" {option} ").1.map(rest => first_number(rest.trim()))
}

const beyond_largest_sum = squares.left_terms * squares.limit.pow(squares.exponent) + 1

// Returns the first sum that wasn't searched. A finished search names no --from.
fn next_sum(closing: Str) -> Int { advised(closing, "--from") else beyond_largest_sum }

test "whenever it's closed, nothing follows, and only the next sum's lines are beyond its range" (
  turns: u8,
  ways: Room,
  text_bytes: Room,
) {
  close_after(turns, ways, 4 * text_bytes, none)
  all = model.lines(2, 3, 3, 8)
  text = Stdout.out.utf8() else panic("it's ASCII")
  (before, some(closing)) = text.cut_text("# Equalities: ") else panic("it was closed")
  printed = before.lines().map(line => "{line}")
  expect all.starts_with(printed) and closing.starts_with("{printed.size},")
  expect closing.lines()[1..].all(line => line.starts_with("#"))

  next = next_sum(closing)
  expect printed.all(line => first_number(line) <= next)
  expect all[printed.size..].all(line => first_number(line) >= next)
}

fn way_count(line: Str) -> Int { line.count(" = ") }

// Checks a closed search's output against an unbroken run's lines. Returns those that it finished.
fn expect_start_of(all: [Text], noun: Str) -> List<Text> {
  text = Stdout.out.utf8() else panic("it's ASCII")
  (before, some(closing)) =
    text.cut_text("# {noun} with 2 ways or more: ") else panic("it was closed")
  next = next_sum(closing)
  finished = all.filter(line => first_number(line) < next)
  rest = before.strip_prefix(finished.map(line => "{line}\n").join("")) else panic("it has them")
  if not rest.is_empty() {
    part = rest.strip_suffix(" ...\n") else panic("it's unfinished")
    expect first_number(part) == next and way_count(part) > 0
    expect all[finished.size].starts_with("{part} = ")
  }

  lines = closing.lines()
  scaled = finished.count(line => line.contains("scaled"))
  expect lines[0] == "{finished.size}, of which scaled copies: {scaled}"
  expect lines[1..].all(line => line.starts_with("#"))
  if finished.min_by(line => -way_count(line)) is some(best) {
    expect lines[1] == "# Most ways: {way_count(best)}, first at {first_number(best)}"
  } else {
    expect lines[1].starts_with("# Fully searched")
  }

  finished
}

test "with --ways, whenever it's closed, its range has just the finished lines" {
  // The pieces have one way each, or a few. The sums overflow a window, or don't.
  close_after(each(0..120), each(1, 40), each(1, 50), Selection { least_ways: Nat.from_u64(2) })
  _ = expect_start_of(model.sum_lines(2, 3, 3, 8, 2), "Sums")
  expect not Stdout.out.contains("--ways")
}

test "with --records, whenever it's closed, going on as it says gives the rest of the records" {
  records = Selection { least_ways: Nat.from_u64(2), only_records: true }
  close_after(each(0..120), each(1, 40), each(1, 50), records)
  all = model.records(model.sum_lines(2, 3, 3, 8, 2))
  finished = expect_start_of(all, "Records")

  text = Stdout.out.utf8() else panic("it's ASCII")
  some(advice) = text.cut_text("run it again with --from ").1 else return
  new_ways = advised(advice, "--ways")
  expect new_ways == finished.last().map(line => way_count(line) + 1)
  later = model.sum_lines(2, 3, 3, 8, new_ways else 2)
    .filter(line => first_number(line) >= first_number(advice.trim()))
  expect finished + model.records(later) == all
}

test "once a line is lost with no signal, the search stops, and no range is printed" {
  with Output = new_printer() {
    Stdout.lost = true
    expect search_squares(40, 40) fails Closed {}
    expect Output.is_over()
    Stdout.lost = false
    expect close() fails io.Error { .. }
  }

  expect not Stdout.out.contains("#") and Stderr.bytes.is_empty()
}

// A pipe that takes `room` bytes. Its reader then pauses.
shared type PipeState { bytes: List<u8> = [], room: Size }
shared port Pipe = PipeState { put, resume, text }

fn PipeState.put(edit self, data: [u8]) -> Size {
  taken = data.first_items(@room - @bytes.size)
  @bytes.extend(taken)
  taken.size
}

fn PipeState.resume(edit self) { @room = Size.largest() }
fn PipeState.text(self) -> Text { @bytes.utf8_lossy() }

type SlowReader { pause: Duration }

SlowReader is Stdout {
  fn write(self, _data: [u8]) { panic("nothing is buffered") }
  fn flush(self) -> Stdout.flush { :done }

  fn write_unbuffered(self, data: [u8], _more_ms: Int) -> Stdout.write_unbuffered {
    taken = Pipe.put(data)
    if taken == data.size { return :done }
    if tasks.sleep(@pause) is not :woke {
      return if taken == 0 { :canceled } else { :torn(taken) }
    }

    Pipe.resume()
    _ = Pipe.put(data[taken..])
    :done
  }
}

// Returns what a reader gets if it pauses after `room` bytes, and a signal comes after an hour.
fn stop_while_paused(
  room: Size,
  pause: Duration,
  ways: Room,
  text_bytes: Int,
  selection: Selection?,
) -> Text {
  with Pipe = PipeState { room } {
    with Stdout = SlowReader { pause }, Output = new_printer(selection) {
      tasks.cancel_when(
        () => with_grace(() => {
          _ = tasks.all(close, () => {
            search_squares(ways, text_bytes, selection) catch Closed {} {}
          })
        }),
        () => { _ = tasks.sleep(1h) },
      )
    }

    Pipe.text()
  }
}

type Kind = equalities | ways | records

test "wherever a reader pauses, standard error goes by just the lines that were written whole" (
  kind: Kind,
  cut: u16,
  ways: Room,
  text_bytes: Room,
) {
  sums = Selection { least_ways: Nat.from_u64(2), only_records: kind is :records }
  selection: Selection? = if kind is :equalities { none } else { sums }
  all = match kind {
    :equalities => model.lines(2, 3, 3, 8)
    :ways => model.sum_lines(2, 3, 3, 8, 2)
    :records => model.records(model.sum_lines(2, 3, 3, 8, 2))
  }

  // It may pause within the closing lines.
  (room, start) = (Int(cut) % (all.sum(line => line.size + 1) + 30), Clock.monotonic())
  text = stop_while_paused(room, forever, ways, 20 * text_bytes, selection)
  expect 1h + 1m <= Clock.monotonic() - start < 1h + 1m + 1s

  whole = all[..text.count("\n")]
  errors = Stderr.bytes.utf8() else panic("it's ASCII")
  scaled = whole.count(line => line.contains("scaled"))
  expect errors.starts_with("equal-sums: the output may lack its last lines, or end partway")
  expect errors.lines()[1].ends_with(": {whole.size}, of which scaled copies: {scaled}")

  next = next_sum(errors)
  expect all[whole.size..].all(line => first_number(line) >= next)
  expect whole.all(line => first_number(line) < next + Int(kind is :equalities))
  if kind is :records and next < beyond_largest_sum {
    new_ways = advised(errors, "--ways")
    expect new_ways == whole.last().map(line => way_count(line) + 1)
  }
}

test "a reader that resumes within a minute of a signal gets the closing lines" (cut: u8) {
  selection = Selection { least_ways: Nat.from_u64(2) }
  text = stop_while_paused(cut, 1h + 59s, 40, 50, selection)
  Stdout.out = text.into_bytes()
  _ = expect_start_of(model.sum_lines(2, 3, 3, 8, 2), "Sums")
  expect Stderr.bytes.is_empty()
}
