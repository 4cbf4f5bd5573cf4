test "each square millimeter of a leaf is in exactly one piece" {
  outline = outline_of(each(Species.all))
  for at in graph_paper() {
    var owners = 0
    for piece in 0..piece_count {
      if outline.depth_in_piece(at, piece) > 0 { owners += 1 }
    }

    expect owners == if outline.depth(at) > 0 { 1 } else { 0 }
  }
}

test "a piece's area is what its cut takes from the leaf's shape" {
  (species, piece) = (each(Species.all), each(0..piece_count))
  outline = outline_of(species)
  before = graph_paper().count(at => outline.depth_in_rest(at, piece) > 0)
  after = graph_paper().count(at => outline.depth_in_rest(at, piece + 1) > 0)
  expect Int(piece_areas(species)[piece]) == before - after
}

test "each piece is a load that an ant can carry, with no stray slivers" {
  (species, piece) = (each(Species.all), each(0..piece_count))
  (area, center) = (piece_areas(species)[piece], piece_center(species, piece))
  expect 35 <= area <= 130
  for at in graph_paper() {
    if outline_of(species).depth_in_piece(at, piece) > 0 {
      expect (at - center).length() < piece_reach - millimeter
    }
  }
}

test "the graph paper is larger than any leaf" {
  outline = outline_of(each(Species.all))
  corner = graph_paper().last() else panic("there's no paper")
  expect corner.x > leaf_length
  expect graph_paper().all(at => outline.half_width(at.x) < corner.y)
}
