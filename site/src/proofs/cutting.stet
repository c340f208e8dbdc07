// Lemmas about a stroke that has had crossings added to it.
part of cutting

proof fn no_point_is_lost(path: [Point], stroke: [Point], edges: [Int]) {
  require is_with_crossings(path, stroke, edges)
  claim every point in stroke { path.has(point) }
}

proof fn has_itself(path: [Point], edges: [Int]) { claim is_with_crossings(path, path, edges) }

proof fn crossings_fit_anywhere(before: [Point], crossings: [Point], after: [Point], edges: [Int]) {
  require every point in crossings { edges.has(point.x) }
  claim is_with_crossings(before + crossings + after, before + after, edges)
  decreases after.size + crossings.size

  if after.size > 0 {
    crossings_fit_anywhere(before, crossings, after[..after.size - 1], edges)
  } else if crossings.size > 0 {
    crossings_fit_anywhere(before, crossings[..crossings.size - 1], after, edges)
  } else {
    has_itself(before, edges)
  }
}

// Adding crossings to the end of a path that already has some still adds only crossings.
proof fn crossings_add_up(
  done: [Point],
  whole: [Point],
  parts: [Point],
  stroke: [Point],
  edges: [Int],
) {
  require is_with_crossings(done + whole, stroke, edges) and is_with_crossings(parts, whole, edges)
  claim is_with_crossings(done + parts, stroke, edges)
  decreases parts.size

  if parts.last() is some(last) {
    earlier = parts[..parts.size - 1]
    if edges.has(last.x) and is_with_crossings(earlier, whole, edges) {
      crossings_add_up(done, whole, earlier, stroke, edges)
    } else if edges.has(last.x)
        and is_with_crossings(done + whole[..whole.size - 1], stroke, edges) {
      crossings_add_up(done, whole[..whole.size - 1], earlier, stroke, edges)
    } else {
      crossings_add_up(done, whole[..whole.size - 1], earlier, stroke[..stroke.size - 1], edges)
    }
  }
}
