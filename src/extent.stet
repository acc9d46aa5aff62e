// Tells which lines are in one opening, without going through all of the openings each time.

import ./sections { Opening }

pub type Extent {
  pub readonly openings: List<Opening>,
  // Those that are within no other, in order. So one that begins later also ends later.
  outermost: List<Opening>,
}

pub fn Extent.new(take openings: List<Opening>) -> Extent {
  var outermost = List<Opening>()
  for opening in openings.sorted_by(opening => opening.after) {
    if outermost.last() is some(last) and opening.before <= last.before { continue }
    outermost.push(opening)
  }

  Extent { openings, outermost }
}

// Some one opening has all of the lines from `first` to `last`.
pub fn Extent.spans(self, first: Size, last: Size) -> Bool {
  begun = @outermost.partition_point(opening => opening.after < first)
  begun > 0 and last < @outermost[begun - 1].before
}

// What `spans` means.
pub spec fn one_spans(openings: [Opening], first: Int, last: Int) -> Bool {
  any opening in openings { opening.after < first and last < opening.before }
}
