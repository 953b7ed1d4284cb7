// The captions under the three views.
import ./canvas { Canvas }
import ./plane { Point, Rect }
import ./scene { View }

// How far a caption may reach to each side of its middle. The section's is no wider.
pub const caption_reach = 15.0

// From the bottom of a view to its caption's baseline. The top view's caption only has to clear the
// section marks, while the other two are below an overall dimension.
pub const top_caption_drop = 18.0
const lower_caption_drop = 25.0

pub fn draw_view_caption(edit canvas: Canvas, view: View, outline: Rect) {
  drop = if view == :top { top_caption_drop } else { lower_caption_drop }
  at = Point { u: outline.u.middle(), v: outline.v.high + drop }
  canvas.label(:caption, at, :middle, "{view.name.upper_ascii()} VIEW")
}
