// What a stack of shapes looks like along one level line. It's worked out from the shapes' edges,
// and not from samples, so that no shape is too narrow to count.
import ./color { Light, Paint }
import ./shapes { Point, Shape }

// The paint that's on the line from `x` to the next edge. There's none left of the first edge.
data Edge { x: F64, paint: Paint }

// Returns the average light in each of `count` cells that run right from `start`. The shapes are
// listed from the bottom one up, and the paper is white.
pub fn averages(shapes: [Shape], start: Point, cell_width: F64, count: Size) -> List<Light> {
  claim result.size == count

  var layers = List<List<Edge>>()
  for shape in shapes {
    if shape.reaches(start.y) { layers.push(edges_of(shape, start.y)) }
  }

  edges = flatten(edit layers)
  paper = color.white.light()
  var cells = List<Light>(), next = 0, light = paper
  for cell in 0..count {
    left = start.x + F64(cell) * cell_width
    var total = color.darkness, done = 0.0
    while edges.get(next) is some(edge) and edge.x < left + cell_width {
      share = max((edge.x - left) / cell_width, 0)
      total.add(light, share - done)
      (done, light) = (share, edge.paint.over(paper))
      next += 1
    }

    total.add(light, 1 - done)
    cells.push(total)
  }

  cells
}

fn edges_of(shape: Shape, y: F64) -> List<Edge> {
  var edges = List<Edge>()
  for span in shape.spans(y) {
    edges.extend([
      Edge { x: span.from, paint: shape.paint },
      Edge { x: span.to, paint: color.clear },
    ])
  }

  edges
}

// Stacks the layers by halves, since adding them one at a time would take quadratic time.
fn flatten(edit layers: [List<Edge>]) -> List<Edge> {
  if layers.is_empty() { return [] }
  if layers.size == 1 { return replace(edit layers[0], []) }
  half = layers.size / 2
  lower = flatten(edit layers[..half])
  stack(lower, flatten(edit layers[half..]))
}

fn stack(lower: [Edge], upper: [Edge]) -> List<Edge> {
  var edges = List<Edge>(), lower_at = 0, upper_at = 0, beneath = color.clear, above = color.clear
  edges.reserve(lower.size + upper.size)
  while lower_at < lower.size or upper_at < upper.size {
    is_lower_next =
      upper_at == upper.size or (lower_at < lower.size and lower[lower_at].x <= upper[upper_at].x)
    if is_lower_next {
      Edge { x, paint } = lower[lower_at]
      beneath = paint
      lower_at += 1
      is_hidden = above.opacity == 1
      if not is_hidden { edges.push(Edge { x, paint: above.laid_on(beneath) }) }
    } else {
      Edge { x, paint } = upper[upper_at]
      above = paint
      upper_at += 1
      edges.push(Edge { x, paint: above.laid_on(beneath) })
    }
  }

  edges
}
