fn distance(a: Point, b: Point) -> F64 { (a.x - b.x).hypot(a.y - b.y) }

test "any poem stays on the sheet, and each word has room for its letters" {
  length = each(1, 10)
  coil = wind(List.filled(each(1, 24, 314), length))
  middle = Point { x: 0.0, y: 0.0 }
  for at, span in coil.spans {
    expect distance(coil.point(span.to, outward: band_width), middle) < sheet_radius
    expect span.to - span.from > F64(length)
    expect at == 0 or coil.spans[at - 1].to < span.from

    one_letter = distance(coil.point(span.from), coil.point(span.from + 1.0)) / coil.scale
    expect 0.98 < one_letter < 1.02
  }
}
