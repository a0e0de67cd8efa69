// Goes through the sums one window at a time, and merges what the workers find into one increasing
// stream of equalities.
import big { Nat }
import ./budget { Capacity }
import ./copies { Originals }
import ./crew { Crew }
import ./crowd
import ./merge
import ./neighbors { sum_before }
import ./pace { Pace }
import ./piece { Piece }
import ./powers { Powers }
import ./question { Question }
import ./room { Full }
import ./split { Planner }
import ./stages { Stage }
import ./sum_lines { Selection }
import ./sums { Window }
import ./ways { Ways }
import ./wide

// Fewer ways than this aren't worth another core.
const ways_per_core = 64

// A sum whose ways overflow a window's lists passes on its lines in batches of this size.
const crowded_bytes = 65_536

// How far a search has got. It's all that one stage leaves for the next.
pub type Progress {
  searched: Question,
  searched_to: Nat,
  selection: Selection?,
  pace: Pace,
  originals: Originals? = none,  // until there has been a stage
}

// Begins at the sum `first`, which is at least 1. With a `selection`, a line is for a sum that it
// picks, and not for one equality.
pub fn Progress.new(searched: Question, first: Nat, selection: Selection?) -> Progress {
  claim result.searched_to.value() == first.value() - 1

  Progress { searched, searched_to: sum_before(first), selection, pace: Pace() }
}

// The search of one stage.
pub type Search {
  // Every equality whose sum is in the range, and is no greater than this, has been passed on.
  pub readonly searched_to: Nat,
  pub readonly crew: Crew,
  last: Nat,           // of this stage
  searched: Question,  // that the lines are for, whichever stage finds them
  stage: Stage,
  selection: Selection?,  // for the next line
  powers: Powers,
  found: List<Ways>,
  pieces: List<Piece>,
  pace: Pace,
  has_room_for_crowds: Bool = false,
}
  // So no window's ends are cut short to fit the table's width.
  claim @last.value() < wide.weight(@powers.width)
  claim @powers.exponent == @stage.question.exponent and @powers.limit == @stage.question.limit

// Prepares to go on up to `range_last`, or to the stage's largest sum if that's lower.
pub fn Search.new(
  take progress: Progress,
  stage: Stage,
  range_last: Nat,
  take planner: Planner,
) -> Search {
  // No sum falls between two stages.
  claim result.searched_to == (old progress).searched_to
  claim result.last == stage.question.last_sum_up_to(range_last)

  Progress { searched, searched_to, selection, pace, originals } = take progress
  Stage { question, capacity } = stage

  // This stage's tables take the place of the last one's.
  if originals is not none { room.give_back(capacity.inherited_bytes) }

  (last, largest) = (question.last_sum_up_to(range_last), question.largest_sum())
  proof big.value_upper_bound(largest.limbs)
  powers = Powers(question.exponent, question.limit, largest.limbs.size)
  (found, pieces) = empty_lists(searched, selection, capacity)
  var crew = Crew(question, powers, last.low_limbs(powers.width), planner, capacity, searched)
  if originals is some(earlier) { crew.take_over(powers, earlier) }
  Search { searched_to, crew, last, searched, stage, selection, powers, found, pieces, pace }
}

// Frees everything else.
pub fn Search.into_progress(take self) -> Progress {
  claim result.searched_to == old @searched_to

  Search { searched, searched_to, selection, pace, crew, .. } = take self
  Progress { searched, searched_to, selection, pace, originals: crew.into_originals() }
}

fn empty_lists(
  searched: Question,
  selection: Selection?,
  capacity: Capacity,
) -> (List<Ways>, List<Piece>) {
  ways = Ways(searched, capacity.ways.ceil_div(capacity.workers))
  (List.filled(capacity.workers, ways), List.filled(capacity.workers, Piece(searched, selection)))
}

pub fn Search.is_done(self) -> Bool {
  claim result == (@searched_to.value() >= @last.value())

  @searched_to.compare(@last) >= 0
}

pub fn Search.is_last_stage(self) -> Bool { @stage.question == @searched }

// Tries one more window, and passes on its equalities. If it's a sum that has too many ways to
// store, `warn` is told first.
pub fn Search.advance<E>(edit self, warn: fn(Nat), emit: fn(Piece) fails E) {
  // The finished range only grows by a window that has been searched, and that begins just where
  // the range ended. So no sum falls between two windows.
  spec before = (old @searched_to).value()
  claim if succeeds and @searched_to.value() != before {
    (Search.emit_found returned _
        and any Crew.search(_, _, window, _) returned _ {
          spans(window, before, @searched_to.value())
        })
      or any Search.emit_crowded(_, window, _, _, _) returned _ {
        spans(window, before, @searched_to.value())
      }
  }

  // Once a window's ways have been stored it's finished, however many lines they make. It's never
  // searched again.
  claim if succeeds and Crew.search returned _ {
    Search.emit_crowded never called
      and any Crew.search(_, _, window, _) returned _ {
        spans(window, before, @searched_to.value())
      }
  }

  claim if succeeds { before <= @searched_to.value() <= @last.value() }

  left = @last.checked_sub(@searched_to) else panic("the search isn't done")
  width = if left.compare(@pace.width) < 0 { left } else { @pace.width }
  end = @searched_to.add(width)
  proof wide.keeps_value(before, @powers.width)
  proof wide.keeps_value(end.value(), @powers.width)
  window = Window {
    after: @searched_to.low_limbs(@powers.width),
    last: end.low_limbs(@powers.width),
  }

  load = @crew.search(@powers, window, edit @found) catch Full {} {
    if width == Nat.from_u64(1) {
      @emit_crowded(window, end, warn, emit)
      @searched_to = end
    } else {
      @pace.after_overflow(width)
    }

    return
  }

  @crew.remember(@powers, window, @found)
  text_bytes = @emit_found(emit)
  @searched_to = end
  @pace.after_fit(max(load, @crew.aim.text_bytes.load(text_bytes)))
}

spec fn spans(window: Window, after: Int, last: Int) -> Bool {
  wide.value(window.after) == after and wide.value(window.last) == last
}

// Passes on the lines for the ways that were found, and returns how many bytes they took.
fn Search.emit_found<E>(edit self, emit: fn(Piece) fails E) -> Int {
  var bytes = 0
  parts = (@found.sum(ways => ways.keys.size) / ways_per_core).clamp(1, @stage.capacity.workers)
  piece_bytes = @crew.aim.text_bytes.most / @stage.capacity.workers
  if @selection is some(selection) {
    for edit piece in @pieces { piece.as_sums().restart(selection) }
  }

  merge.each_batch(@stage.question, @powers, @found, edit @pieces[..parts], piece_bytes, piece => {
    if piece.text().is_empty() { return }
    emit(piece)
    @selection = piece.next_selection()
    bytes += piece.text().size
  })

  bytes
}

// Passes on the lines of a sum whose ways overflow a window's lists, in the usual order.
fn Search.emit_crowded<E>(
  edit self,
  window: Window,
  sum: Nat,
  warn: fn(Nat),
  emit: fn(Piece) fails E,
) {
  // The slow way is only for ways that the budget can't hold.
  claim before crowd.unstored(_, _) { crowd.stored failed Full {} }

  @make_room_for_crowds()
  source = crowd.Source { powers: @powers, pairs: @crew.pairs, window }
  crowds = crowd.stored(@stage.question, source, @stage.capacity) catch Full {} {
    warn(sum)
    crowd.unstored(@stage.question, source)
  }

  var piece = Piece(@searched, @selection)
  crowd.add_lines(crowds, sum, edit piece, min(@stage.capacity.text_bytes, crowded_bytes), emit)
  emit(piece)
  @selection = piece.next_selection()
}

// The lists only give way once. Each time that they were freed and filled again, the allocator
// would keep more of what the other cores had used.
fn Search.make_room_for_crowds(edit self) {
  if replace(edit @has_room_for_crowds, true) { return }
  @crew.shrink()
  @stage.capacity = @stage.capacity.beside_crowds()
  (@found, @pieces) = empty_lists(@searched, @selection, @stage.capacity)
}
