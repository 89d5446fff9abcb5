// Why turning or mirroring changes no answer.
//
// A symmetry keeps every distance along and across a ray, so the turned ray crosses just the turned
// edges. If a ray is clear, its image can be followed one step at a time, and meets nothing shut.
// The symmetry's inverse gives the converse.
part of symmetry

spec fn inverse(symmetry: Symmetry) -> Symmetry {
  if symmetry.is_mirrored { return symmetry }
  Symmetry {
    east: turned(Symmetry { east: :e, is_mirrored: true }, symmetry.east),
    is_mirrored: false,
  }
}

proof fn inverse_carries_back(symmetry: Symmetry, from: Vector, to: Vector) {
  claim carries(inverse(symmetry), to, from) == carries(symmetry, from, to)
}

proof fn keeps_measures(symmetry: Symmetry, d: Vector, new_d: Vector, v: Vector, new_v: Vector) {
  require carries(symmetry, d, new_d) and carries(symmetry, v, new_v)

  claim along(new_d, new_v.x, new_v.y) == along(d, v.x, v.y)
  claim across(new_d, new_v.x, new_v.y)
    == if symmetry.is_mirrored { -across(d, v.x, v.y) } else { across(d, v.x, v.y) }
}

proof fn keeps_reach(symmetry: Symmetry, d: Vector, new_d: Vector) {
  require carries(symmetry, d, new_d)

  claim reach(new_d) == reach(d)
}

proof fn keeps_steps(symmetry: Symmetry, v: Vector, new_v: Vector) {
  require carries(symmetry, v, new_v)

  claim steps_over(new_v.x, new_v.y) == steps_over(v.x, v.y)
}

// A mirror swaps a ray's left and right.
spec fn carries_ray(symmetry: Symmetry, ray: Ray, image: Ray) -> Bool {
  carries(symmetry, course(ray), course(image))
    and image.lane == (if symmetry.is_mirrored { -ray.lane } else { ray.lane })
    and (image.lean != ray.lean) == symmetry.is_mirrored
}

proof fn keeps_sides(
  symmetry: Symmetry,
  ray: Ray,
  cell: Cell,
  point: Point,
  image: Ray,
  new_cell: Cell,
  new_point: Point,
) {
  require carries_ray(symmetry, ray, image)
  require carries(symmetry, way(ray.from, cell), way(image.from, new_cell))
  require carries(symmetry, vector(point), vector(new_point))

  claim (is_right_of(image, new_cell, new_point) != is_right_of(ray, cell, point))
    == symmetry.is_mirrored

  keeps_reach(symmetry, course(ray), course(image))
  keeps_measures(
    symmetry,
    course(ray),
    course(image),
    plus(way(ray.from, cell), point),
    plus(way(image.from, new_cell), new_point),
  )
}

proof fn keeps_crossings(symmetry: Symmetry, ray: Ray, edge: Edge, image: Ray, new_edge: Edge) {
  require carries_ray(symmetry, ray, image)
  require carries(symmetry, way(ray.from, edge.cell), way(image.from, new_edge.cell))
  require new_edge.side == turned(symmetry, edge.side)

  claim crosses(image, new_edge) == crosses(ray, edge)

  first = corner(counterclockwise(new_edge.side))
  last = corner(new_edge.side)
  keeps_sides(
    symmetry,
    ray,
    edge.cell,
    corner(edge.side),
    image,
    new_edge.cell,
    if symmetry.is_mirrored { first } else { last },
  )
  keeps_sides(
    symmetry,
    ray,
    edge.cell,
    corner(counterclockwise(edge.side)),
    image,
    new_edge.cell,
    if symmetry.is_mirrored { last } else { first },
  )
  d = course(ray)
  new_d = course(image)
  keeps_measures(symmetry, d, new_d, d, new_d)
  keeps_measures(symmetry, d, new_d, way(ray.from, edge.cell), way(image.from, new_edge.cell))
  keeps_measures(symmetry, d, new_d, vector(step(edge.side)), vector(step(new_edge.side)))
}

// The image has come as far as `new_cell`, which lies on `cell`. Its next edge is the image of one
// that the clear ray crosses, so that's open too, and both next cells are on their maps.
proof fn follows(
  symmetry: Symmetry,
  one: Board,
  ray: Ray,
  cell: Cell,
  other: Board,
  image: Ray,
  new_cell: Cell,
  scope: Scope,
) {
  require coincide(one, ray.from, other, image.from, symmetry) and carries_ray(symmetry, ray, image)
  require gets_through(one, ray, scope) and one.has(cell) and reaches(other, image, new_cell)
  require carries(symmetry, way(ray.from, cell), way(image.from, new_cell))

  claim gets_through(other, image, scope)
  decreases progress(image, image.to) - progress(image, new_cell)

  keeps_steps(symmetry, way(ray.from, cell), way(image.from, new_cell))
  if new_cell == image.to {
    arrives(other, image)
  } else if scope is :nearby and steps_between(image.from, new_cell) > 1 {
    gets_away(other, image, new_cell)
  } else {
    new_side = way_out(image, new_cell)
    side = turned(inverse(symmetry), new_side)
    goes_on(other, image, new_cell, new_side, new_cell.neighbor(new_side))
    keeps_crossings(symmetry, ray, Edge { cell, side }, image, Edge {
      cell: new_cell,
      side: new_side,
    })

    prove not is_shut(one, Edge { cell, side })
    prove not is_shut(other, Edge { cell: new_cell, side: new_side })
    neighbors_stay_neighbors(symmetry, way(ray.from, cell), way(image.from, new_cell), side)
    prove way(ray.from, cell.neighbor(side)) == plus(way(ray.from, cell), step(side))
    prove way(image.from, new_cell.neighbor(new_side))
      == plus(way(image.from, new_cell), step(new_side))
    follows(
      symmetry,
      one,
      ray,
      cell.neighbor(side),
      other,
      image,
      new_cell.neighbor(new_side),
      scope,
    )
  }
}

proof fn rays_turn(
  symmetry: Symmetry,
  one: Board,
  ray: Ray,
  other: Board,
  image: Ray,
  scope: Scope,
) {
  require one.has(ray.from) and other.has(image.from)
  require coincide(one, ray.from, other, image.from, symmetry) and carries_ray(symmetry, ray, image)

  claim gets_through(one, ray, scope) == gets_through(other, image, scope)

  if gets_through(one, ray, scope) {
    sets_out(other, image)
    follows(symmetry, one, ray, ray.from, other, image, image.from, scope)
  } else if gets_through(other, image, scope) {
    inverse_carries_back(symmetry, course(ray), course(image))

    // The same walk, with the two maps in each other's places.
    sets_out(one, ray)
    follows(inverse(symmetry), other, image, image.from, one, ray, ray.from, scope)
  }
}

proof fn lanes_turn(
  one: Board,
  a: Cell,
  b: Cell,
  other: Board,
  new_a: Cell,
  new_b: Cell,
  symmetry: Symmetry,
  lane: Lane,
  scope: Scope,
) {
  require one.has(a) and other.has(new_a) and coincide(one, a, other, new_a, symmetry)
  require carries(symmetry, way(a, b), way(new_a, new_b))

  spec new_lane = if symmetry.is_mirrored { -lane } else { lane }

  claim is_open(one, a, b, lane, scope) == is_open(other, new_a, new_b, new_lane, scope)

  left = Ray { from: new_a, to: new_b, lane: new_lane, lean: :left }
  right = Ray { from: new_a, to: new_b, lane: new_lane, lean: :right }
  old_left = Ray { from: a, to: b, lane, lean: :left }
  old_right = Ray { from: a, to: b, lane, lean: :right }
  new_left = if symmetry.is_mirrored { right } else { left }
  new_right = if symmetry.is_mirrored { left } else { right }
  rays_turn(symmetry, one, old_left, other, new_left, scope)
  rays_turn(symmetry, one, old_right, other, new_right, scope)
}

proof fn flanks_turn(
  one: Board,
  a: Cell,
  b: Cell,
  other: Board,
  new_a: Cell,
  new_b: Cell,
  symmetry: Symmetry,
  offset: Int,
  scope: Scope,
) {
  require one.has(a) and other.has(new_a) and coincide(one, a, other, new_a, symmetry)
  require carries(symmetry, way(a, b), way(new_a, new_b)) and 0 <= offset <= 3

  claim blocked_within(one, a, b, offset, scope)
    == blocked_within(other, new_a, new_b, offset, scope)

  // In a mirror, the two lanes at this offset trade places.
  lanes_turn(one, a, b, other, new_a, new_b, symmetry, offset, scope)
  lanes_turn(one, a, b, other, new_a, new_b, symmetry, -offset, scope)
  if offset > 0 {
    flanks_turn(one, a, b, other, new_a, new_b, symmetry, offset - 1, scope)
  }
}
