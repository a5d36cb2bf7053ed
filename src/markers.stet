// The stitch markers of one size.
import ./notation { Count }

pub const max_markers = 20

// Each needle's markers are listed from its far end to its tip. A marker is the number of stitches
// between it and that far end, so work at the tips doesn't move it.
pub data Markers { left: List<Count> = [], right: List<Count> = [] }
  where left.size + right.size <= max_markers

pub fn Markers.count(self) -> Size { @left.size + @right.size }

// Moves the marker to the right needle, which has `behind` stitches.
pub fn Markers.slip(edit self, behind: Count) {
  _ = @left.pop() else panic("only a marker that's there is slipped")
  @right.push(behind)
}

pub fn Markers.turn(edit self) { swap(edit @left, edit @right) }

// All of the markers are on the right needle, and the next round meets them in the same order.
pub fn Markers.start_round(edit self, live: Count) {
  // They all go back to the left needle, which has none. The marker that was slipped first is then
  // the nearest to the tip, and each is counted from the other end of the round.
  swap(edit @left, edit @right)
  @left.reverse()
  for edit count in @left { count = live - count }
}
