// What one line of sight meets on its way through the part. Every line of the drawing comes from
// comparing two rays that lie side by side: where they meet different faces, there's an edge.

// Depths are whole numbers of ticks, so that faces which touch are at exactly the same depth.
pub const ticks_per_unit = 1 << 36

// One side of a hole that lies across the view: the half that's nearer to us, or the farther one.
pub data Wall { is_upright: Bool, middle: Int, depth: Int, radius: Int, is_far: Bool }

// A surface is known by where it is, and not by the block or the hole that made it.
pub type Surface = flat(depth: Int) | wall(Wall) | sliced

// The place where a ray enters or leaves the material.
pub data Hit { depth: Int, surface: Surface }

pub fn Hit.flat(depth: Int) -> Hit { Hit { depth, surface: :flat(depth) } }

pub data Span { near: Hit, far: Hit }

fn Span.overlaps(self, other: Span) -> Bool {
  @near.depth < other.far.depth and other.near.depth < @far.depth
}

pub type Ray { pub readonly spans: List<Span> = [] }
  // There's real material in each span, and real space between any two. So a ray never meets a
  // face where two blocks touch or overlap.
  claim every span in @spans { span.near.depth < span.far.depth }
  claim every i in 0..@spans.size {
    every j in i + 1..@spans.size { @spans[i].far.depth < @spans[j].near.depth }
  }

pub fn Ray.new() -> Ray { Ray {} }

// Whether there's material from this depth to the next tick.
pub spec fn is_solid(spans: [Span], depth: Int) -> Bool {
  any span in spans { span.near.depth <= depth < span.far.depth }
}

pub fn Ray.add(edit self, added: Span) {
  require added.near.depth < added.far.depth
  claim every depth: Int {
    is_solid(@spans, depth)
      == (is_solid(old @spans, depth) or added.near.depth <= depth < added.far.depth)
  }

  claim if is_all_flat(old @spans) and is_flat(added) { is_all_flat(@spans) }

  first = @spans.find_where(span => span.far.depth >= added.near.depth) else @spans.size
  end = @spans.find_where(span => span.near.depth > added.far.depth) else @spans.size
  var merged = added
  if first < end {
    if @spans[first].near.depth < added.near.depth { merged.near = @spans[first].near }
    if @spans[end - 1].far.depth > added.far.depth { merged.far = @spans[end - 1].far }
  }

  @spans.remove_range(first, end)
  @spans.insert(first, merged)
}

pub fn Ray.cut(edit self, removed: Span) {
  require removed.near.depth < removed.far.depth
  claim every depth: Int {
    is_solid(@spans, depth)
      == (is_solid(old @spans, depth) and not (removed.near.depth <= depth < removed.far.depth))
  }

  claim if is_all_flat(old @spans) and is_flat(removed) { is_all_flat(@spans) }

  if not @spans.any(span => span.overlaps(removed)) { return }

  var kept = List<Span>()
  for at, span in @spans {
    invariant every each in kept { at > 0 and each.far.depth <= @spans[at - 1].far.depth }

    // What's kept is the material of the spans so far, less the cut.
    invariant every depth: Int {
      is_solid(kept, depth)
        == (is_solid(@spans[..at], depth) and not (removed.near.depth <= depth < removed.far.depth))
    }

    if not span.overlaps(removed) {
      kept.push(span)
      continue
    }

    if span.near.depth < removed.near.depth { kept.push(Span { ..span, far: removed.near }) }
    if span.far.depth > removed.far.depth { kept.push(Span { ..span, near: removed.far }) }
  }

  @spans = kept
}

pub type Visibility = visible | hidden

// The line to draw between two neighboring rays, if any. There's one answer for each place, so a
// visible edge always hides the dashes of an edge that's behind it.
pub fn edge_between(left: Ray, right: Ray) -> Visibility? {
  claim (result == :visible) == not look_alike(left.spans, right.spans)
  claim (result is none) == meet_same_surfaces(left.spans, right.spans)

  if left.spans.is_empty() != right.spans.is_empty() { return :visible }
  if left.spans.is_empty() { return none }
  if left.spans[0].near.surface != right.spans[0].near.surface { return :visible }
  if left.spans.size != right.spans.size { return :hidden }

  for i, span in left.spans {
    if span.near.surface != right.spans[i].near.surface { return :hidden }
    if span.far.surface != right.spans[i].far.surface { return :hidden }
  }

  none
}

spec fn look_alike(left: [Span], right: [Span]) -> Bool {
  if left.size == 0 or right.size == 0 { return left.size == right.size }
  left[0].near.surface == right[0].near.surface
}

spec fn meet_same_surfaces(left: [Span], right: [Span]) -> Bool {
  left.size == right.size and every i in 0..left.size {
    left[i].near.surface == right[i].near.surface and left[i].far.surface == right[i].far.surface
  }
}

pub spec fn is_flat(span: Span) -> Bool {
  span.near.surface == :flat(span.near.depth) and span.far.surface == :flat(span.far.depth)
}

pub spec fn is_all_flat(spans: [Span]) -> Bool {
  every span in spans { is_flat(span) }
}

// However the blocks were put together, there's no line between rays that meet the same material,
// and there is one between any others.
pub proof fn merged_blocks_leave_no_line(left: Ray, right: Ray) {
  claim if is_all_flat(left.spans) and is_all_flat(right.spans) {
    (edge_between(left, right) is none) == have_same_material(left, right)
  }

  if have_same_material(left, right) {
    n = min(left.spans.size, right.spans.size)
    spans_agree(left, right, n)
    if n < left.spans.size { prove is_solid(left.spans, left.spans[n].near.depth) }
    if n < right.spans.size { prove is_solid(right.spans, right.spans[n].near.depth) }
  }
}

pub spec fn have_same_material(left: Ray, right: Ray) -> Bool {
  every depth: Int { is_solid(left.spans, depth) == is_solid(right.spans, depth) }
}

// A ray's nearest material is where its first span starts.
pub proof fn first_span_is_solid(ray: Ray) {
  claim if ray.spans.size > 0 { is_solid(ray.spans, ray.spans[0].near.depth) }
  claim every depth: Int {
    if is_solid(ray.spans, depth) { ray.spans.size > 0 and ray.spans[0].near.depth <= depth }
  }
}

proof fn spans_agree(left: Ray, right: Ray, count: Int) {
  require every depth: Int { is_solid(left.spans, depth) == is_solid(right.spans, depth) }
  require 0 <= count <= min(left.spans.size, right.spans.size)
  claim every i in 0..count {
    left.spans[i].near.depth == right.spans[i].near.depth
      and left.spans[i].far.depth == right.spans[i].far.depth
  }

  if count > 0 {
    spans_agree(left, right, count - 1)
    a = left.spans[count - 1]
    b = right.spans[count - 1]
    prove is_solid(left.spans, a.near.depth) and is_solid(right.spans, b.near.depth)
    prove not is_solid(left.spans, a.far.depth) and not is_solid(right.spans, b.far.depth)
  }
}
