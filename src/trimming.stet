// Decides whether the pairs that spoil the balance are trimmed. It's given no later harvests.
import ./balance { Balance, Standard, balance_of, to_nine_places }
import ./blame { TrimReason }
import ./farms { Farms, Pair }

const greatest_percent = 50

pub type Percent = Int where 0 <= it <= greatest_percent

// The reason for each trimmed pair, by its farm's position in `Farms.enrolled`.
pub type Reasons = Map<u32, TrimReason>

// `percent` is the most that the officer allowed.
pub data Trimming { percent: Percent, reasons: Reasons = Map() }

// The closer means leave room for a few blank harvests.
pub fn goal_for(standard: Standard) -> Standard {
  max_difference = min(to_nine_places(0.8 * standard.max_difference), standard.max_difference)
  Standard { ..standard, max_difference }
}

pub fn allowance(percent: Percent, pairs: Size) -> Size { percent * pairs / 100 }

pub fn kept_of(pairs: [Pair], reasons: Reasons) -> List<Pair> {
  // A pair is kept exactly when there's no reason to trim it.
  claim every pair in result { reasons.get(pair.enrolled) is none }
  claim result.size == pairs.count(pair => reasons.get(pair.enrolled) is none)

  pairs.filter(pair => not reasons.has(pair.enrolled))
}

fn are_sound(reasons: Reasons, farms: Farms, pairs: [Pair]) -> Bool {
  reasons.size == pairs.size - kept_of(pairs, reasons).size
    and pairs.all(
      pair => reasons.get(pair.enrolled).map(reason => reason.fits(farms, pair)) else true
    )
}

// Returns what it takes to reach the goal, or nothing if no allowance would be enough. It isn't
// told the officer's, so that every one that's enough keeps the same pairs.
pub fn reasons_needed(farms: Farms, pairs: [Pair], standard: Standard) -> Reasons {
  claim result.is_empty() or balance.is_met(balance_of(farms, kept_of(pairs, result)), standard)
  claim result.is_empty() or are_sound(result, farms, pairs)

  most = allowance(greatest_percent, pairs.size)
  culprits = blame.culprits(farms, pairs, goal_for(standard), most) else return Map()
  reasons = Map.of(culprits, culprit => (culprit.pair.enrolled, culprit.reason))
  if not are_sound(reasons, farms, pairs) { panic("a reason for trimming is false") }

  // The culprits were found by exact sums, but the report's own figures have the last word.
  if balance.is_met(balance_of(farms, kept_of(pairs, reasons)), standard) { reasons } else { Map() }
}

// `after` is the balance of all the pairs.
pub fn Trimming.of(
  farms: Farms,
  pairs: [Pair],
  after: Balance?,
  standard: Standard,
  percent: Percent,
) -> Trimming {
  claim result.percent == percent

  // It never trims more than is allowed, and each reason is for one pair, which it fits.
  claim 100 * result.reasons.size <= percent * pairs.size
  claim result.reasons.is_empty() or are_sound(result.reasons, farms, pairs)

  // Pairs are only trimmed if they fail the standard, and the rest then meet it.
  claim if not result.reasons.is_empty() {
    not balance.is_met(after, standard)
      and balance.is_met(balance_of(farms, kept_of(pairs, result.reasons)), standard)
  }

  // The allowance only decides between all that's needed and nothing.
  claim result.reasons.is_empty()
    or identical(result.reasons, reasons_needed(farms, pairs, standard))
  claim if percent > 0 and not balance.is_met(after, standard) {
    needed = reasons_needed(farms, pairs, standard).size
    if 100 * needed <= percent * pairs.size { result.reasons.size == needed }
  }

  if percent == 0 or balance.is_met(after, standard) { return Trimming { percent } }

  reasons = reasons_needed(farms, pairs, standard)
  if reasons.size <= allowance(percent, pairs.size) {
    Trimming { percent, reasons }
  } else {
    Trimming { percent }
  }
}
