// Tells which lines are in one opening, without going through all of the openings each time.

import ./sections { Opening }

pub type Extent {
  pub readonly openings: List<Opening>,
  // The same in order, without those that are within an earlier one. So their ends are in order
  // too.
  outermost: List<Opening>,
}
  claim are_in_order(@outermost)
  claim are_within(@openings, @outermost) and are_within(@outermost, @openings)

pub fn Extent.new(take openings: List<Opening>) -> Extent {
  var outermost = List<Opening>()
  sorted = openings.sorted_by(opening => opening.after)
  for at, opening in sorted {
    // The ends stay in order because an opening is kept only if it ends after the last one.
    invariant are_in_order(outermost)
    invariant are_within(sorted[..at], outermost)
    invariant every kept in outermost { sorted[..at].has(kept) }

    if outermost.last() is some(last) and opening.before <= last.before { continue }
    outermost.push(opening)
  }

  Extent { openings, outermost }
}

// Some one opening has all of the lines from `first` to `last`.
pub fn Extent.spans(self, first: Size, last: Size) -> Bool {
  claim result == one_spans(@openings, first, last)

  begun = @outermost.partition_point(opening => opening.after < first)
  begun > 0 and last < @outermost[begun - 1].before
}

// What `spans` means.
pub spec fn one_spans(openings: [Opening], first: Int, last: Int) -> Bool {
  any opening in openings { opening.after < first and last < opening.before }
}

spec fn are_in_order(openings: [Opening]) -> Bool {
  every at, later in openings {
    every earlier in openings[..at] {
      earlier.after <= later.after and earlier.before <= later.before
    }
  }
}

spec fn are_within(inner: [Opening], outer: [Opening]) -> Bool {
  every opening in inner {
    any around in outer {
      around.after <= opening.after and opening.before <= around.before
    }
  }
}
