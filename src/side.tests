import vectors { vec2 }

// Lists what's true of a place, the origin and a point on the x axis, in that order.
fn kinds_at(x: F64, y: F64) -> List<Kind> {
  Kind.all.filter(kind => is_decisive(kind.margin(vec2(x, y), vec2(0.0, 0.0), vec2(4.0, 0.0))))
}

expect kinds_at(1, 1) == [:left, :acute]
expect kinds_at(-1, -1) == [:right, :obtuse]
expect kinds_at(1, 1e-15) == [:acute]
expect kinds_at(1e-15, 1) == [:left]
expect kinds_at(1e-15, 1e-15) == []
expect kinds_at(1, 1e-6) == [:left, :acute]
expect kinds_at(-1e-6, 1) == [:left, :obtuse]
expect Kind.all.map(kind => kind.opposite()) == [:right, :left, :obtuse, :acute]

expect Side { kind: :left, first: "C", second: "A", third: "B" }.written() == "C left of A B"
expect Side { kind: :acute, first: "A", second: "B", third: "C" }.written() == "acute A B C"
