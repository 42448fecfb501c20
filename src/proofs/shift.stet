// Ties pixels' numbers to their rows and columns.
part of shift

proof fn sources_move_together(shape: Shape, offset: Offset, first: Size, count: Size) {
  spec moved = first + offset.dy * shape.width + offset.dx
  claim every i in 0..count {
    if model.source(shape, offset, first + i) is some(source) {
      source == moved + i and 0 <= source < shape.width * shape.height
    }
  } by {
    source_is_moved(shape, offset, first + i)
  }
}

proof fn source_is_moved(shape: Shape, offset: Offset, pixel: Int) {
  require pixel >= 0
  claim if model.source(shape, offset, pixel) is some(source) {
    source == pixel + offset.dy * shape.width + offset.dx
      and 0 <= source < shape.width * shape.height
  }

  unfold model.source(shape, offset, pixel)
}

// Says which of the `size` pixels from (x, y) on have a source.
proof fn row_is_covered(
  shape: Shape,
  offset: Offset,
  first: Int,
  at: Int,
  size: Int,
  x: Int,
  y: Int,
) {
  require x >= 0, y >= 0, x + size <= shape.width, first + at == y * shape.width + x
  claim every i in at..at + size {
    (model.source(shape, offset, first + i) is not none)
      == (y < shape.height
        and 0 <= y + offset.dy < shape.height
        and 0 <= x + i - at + offset.dx < shape.width)
  } by {
    division_is_unique(first + i, shape.width, y, x + i - at)
    unfold model.source(shape, offset, first + i)
  }
}
