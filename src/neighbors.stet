// The sums on either side of one. A range includes its ends, so these lead from one to the next.
import big { Nat }

pub fn sum_before(sum: Nat) -> Nat {
  sum.checked_sub(Nat.from_u64(1)) else panic("sums are positive")
}

pub fn sum_after(sum: Nat) -> Nat { sum.add(Nat.from_u64(1)) }
