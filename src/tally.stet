// The counts of some finished lines, of either kind.
import big { Nat }
import ./question { Positive }

pub data Tally {
  found: Int = 0,
  scaled: Int = 0,
  most: Record? = none,  // Only the lines of --ways and --records have a number of ways.
}

// The most ways on any line, and the least sum with that many.
pub data Record { ways: Positive, sum: Nat }

pub fn Tally.is_beaten_by(self, ways: Int) -> Bool { ways > (@most?.ways else 0) }

// Adds the counts of later lines.
pub fn Tally.add(edit self, later: Tally) {
  @found += later.found
  @scaled += later.scaled
  if later.most is some(record) and @is_beaten_by(record.ways) { @most = record }
}
