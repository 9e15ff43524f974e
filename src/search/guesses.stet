// Guesses how a set of sizes that's in doubt should be split, so that few of its parts are.
//
// Nothing here can change the search's answer, since any split keeps every size. So it's judged by
// time alone: test/planning.sh times the chains in test/chains/, which need each kind of split.
import ../chain { Count, Image, Span }
import ../layout { run_holding }
import ./moves { Move, starts_in_first_lap, stays_in_lap }
import ./sizes { Bounds, Sizes, Split, last_of }

// The bounds became looser by about `bytes`, and this split of the sizes would tighten them again.
pub data Blur { bytes: Count, split: Split }

// Follows a set's bounds down the chain. `blur` is why the cut isn't exact, and `chosen` is the
// split for the first stage that may be short of room.
pub type Guess { blur: Blur?, chosen: Split? }

pub fn Guess.new() -> Guess { Guess { blur: none, chosen: none } }

// Takes in the next stage, given its output's move and bounds on how short of room that leaves it.
pub inline fn Guess.follow(edit self, sizes: Sizes, move: Move, shortfall: Bounds) {
  if @chosen is not none { return }

  if move.blur is some(added) and takes_blame(added, @blur) { @blur = added }
  if shortfall.most(sizes) > 0 {
    // Tighter bounds only help if the shortfall stays near 0. Otherwise the sizes are split where
    // it gets there.
    is_steady = shortfall.change(sizes).abs() <= shortfall.width()
    @chosen = if is_steady { @split() } else { Split.after(shortfall.high / -shortfall.slope) }
  }

  if move.cut.width() == 0 { @blur = none }
}

pub inline fn Guess.split(self) -> Split { @chosen else @blur?.split else :halves }

// The earliest blur is blamed, unless a later one is much larger.
fn takes_blame(added: Blur, earlier: Blur?) -> Bool {
  blamed = earlier else return true
  added.bytes >= 2 * blamed.bytes
}

// Returns the blur that a byte adds by passing through blocks of up to this size, if it's one to
// blame.
pub inline fn blur_of(block_size: Count, sizes: Sizes, byte: Bounds, split: Split) -> Blur? {
  // Blocks of one byte never make an output move.
  if block_size == 1 { return none }

  // If the byte's bounds are further apart than it moves, it's an earlier blur that's at fault.
  if byte.change(sizes).abs() < byte.width() { return none }
  Blur { bytes: block_size, split }
}

// `every_nth` has to make this many times fewer parts than a split at every edge would, since the
// edges seldom all have to be visited. It was chosen by timing slow chains.
const fewer_parts = 8

// The byte passes through about so many `blocks`. If those are in one run, it's at the same place
// in a block in sizes that are `period` steps apart.
pub inline fn split_to_undo_blur(
  image: Image,
  sizes: Sizes,
  byte: Bounds,
  is_in_run: Bool,
  period: Int,
  blocks: Int,
) -> Split {
  if is_in_run and 1 < period < blocks / fewer_parts { return :every_nth(period) }
  split_at_edge(image, sizes, byte, is_in_run)
}

// Splits the sizes near their middle, where the byte enters another block, or another run.
fn split_at_edge(image: Image, sizes: Sizes, byte: Bounds, is_in_run: Bool) -> Split {
  proved require stays_in_lap(sizes, byte),
    last_of(sizes) <= 2 * sizes.first,
    starts_in_first_lap(sizes, byte)

  if byte.slope == 0 { return :halves }

  middle = byte.high + byte.slope * (sizes.span() / 2)
  run = run_holding(image, middle)
  around = if is_in_run {
    run.block_holding(middle)
  } else {
    Span { start: run.start, end: run.end }
  }

  edge = if around.start > byte.least(sizes) + byte.width() { around.start } else { around.end }
  :after(
    if byte.slope > 0 {
      (edge - 1 - byte.high) / byte.slope
    } else {
      (byte.high - edge) / -byte.slope
    }
  )
}
