// What a search says on standard error as it goes: its warnings, and the lines of --verbose.
import big { Nat }
import io
import ./budget
import ./search { Search }
import ./stages { Slowness }

pub fn warn_of_no_shortcut(slowness: Slowness) {
  size = budget.size_text(slowness.needed_bytes)
  io.print_error(
    "equal-sums: sums from {slowness.first} up will be slow without --memory {size} or more"
  )
}

// What has been said so far.
pub type Notices { verbose: Bool, shown_modulus: Int? = none, has_warned: Bool = false }

pub fn Notices.new(verbose: Bool) -> Notices { Notices { verbose } }

// Only the first such sum gets a warning. A log line would cut a long sum short.
pub fn Notices.warn_of_many_ways(edit self, sum: Nat) {
  claim @has_warned and io.print_error.calls.size == Int(not old @has_warned)

  if replace(edit @has_warned, true) { return }
  io.print_error(
    "equal-sums: the sum {sum} has more ways than --memory can hold, so it will be slow"
  )
}

// Call this after each window. With --verbose, it shows the split if that has changed.
pub fn Notices.show_split(edit self, search: Search) {
  // Every search begins with a few windows that are too narrow to split.
  modulus = search.crew.split().modulus
  is_ending = search.is_done() and search.is_last_stage()
  is_starting = @shown_modulus is none and modulus == 1 and not is_ending
  if @verbose and not is_starting and @shown_modulus != modulus {
    @shown_modulus = modulus
    Log.line("searching {search.crew.class_count()} of the {modulus} remainder classes")
  }
}
