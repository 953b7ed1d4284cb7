import ./layout { margins_down, reach_outside_view }
import ./view_captions { top_caption_drop }

// Each is measured down from the top view. A capital is under 0.9 of its lettering's size.
test "a caption that's dropped under the top view has room there for itself and its line" {
  expect drop_past_marks + caption_drop - 0.9 * Lettering.caption.size > marks_reach
  expect drop_past_marks + line_drop - Lettering.cut.size > top_caption_drop
  expect drop_past_marks + line_drop < F64(margins_down.between) - reach_outside_view
}
