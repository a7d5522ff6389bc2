// How many lines a cut severs, worked out a dot at a time. The claims use it, and it isn't built.
part proofs/cutting

import ./bitmap { Bitmap }
import ./cuts { Axis, LineWidth }

// A straight cut just before the column or row of dots at `position`.
pub spec data Cut { picture: Bitmap, axis: Axis, position: Int }

pub spec fn Cut.has_dot_before(self, along: Int) -> Bool {
  if @axis is :x {
    @picture.has_dot(@position - 1, along)
  } else {
    @picture.has_dot(along, @position - 1)
  }
}

pub spec fn Cut.has_dot_after(self, along: Int) -> Bool {
  if @axis is :x { @picture.has_dot(@position, along) } else { @picture.has_dot(along, @position) }
}

pub spec fn Cut.has_contact(self, along: Int) -> Bool {
  opaque
  @has_dot_before(along) and @has_dot_after(along)
}

// Whether a line steps across the cut at a corner.
pub spec fn Cut.changes_side(self, along: Int) -> Bool {
  opaque
  @has_dot_before(along) != @has_dot_after(along)
    and @has_dot_before(along - 1) == @has_dot_after(along)
    and @has_dot_after(along - 1) == @has_dot_before(along)
}

// The length of the contact that the stretch from `start` up to `end` ends with.
pub spec fn Cut.last_contact(self, start: Int, end: Int) -> Int {
  opaque

  decreases end - start
  claim 0 <= result <= max(end - start, 0)

  if start < end and @has_contact(end - 1) { @last_contact(start, end - 1) + 1 } else { 0 }
}

// A contact counts at its first dot, and again after each width of a line.
pub spec fn Cut.lines_cut(self, start: Int, end: Int, line_width: LineWidth) -> Int {
  opaque

  decreases end - start
  claim 0 <= result <= max(end - start, 0)

  if end <= start { return 0 }
  is_new_line = if @has_contact(end - 1) {
    @last_contact(start, end - 1) % line_width == 0
  } else {
    @changes_side(end - 1)
  }

  @lines_cut(start, end - 1, line_width) + Int(is_new_line)
}
