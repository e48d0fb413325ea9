fn at(ra: RightAscension, dec: Declination) -> Position { Position { ra, dec } }

test "an area has its from edges, and not its to edges" {
  area = Area { ra_from: 30.0, ra_to: 60.0, dec_from: -10.0, dec_to: 10.0 }
  expect area.contains(at(30.0, -10.0)) and area.contains(at(59.9, 9.9))
  expect not area.contains(each(at(60.0, 0.0), at(45.0, 10.0), at(29.9, 0.0), at(45.0, -10.1)))
}

test "the whole sky has both poles, and both names for 0 degrees" {
  expect Area {}.contains(at(each(0.0, 180.0, 360.0), each(-90.0, 0.0, 90.0)))
}

test "an area can run through 0, which is also 360" {
  area = Area { ra_from: 330.0, ra_to: 30.0 }
  expect area.contains(at(each(330.0, 359.9, 360.0, 0.0, 29.9), 0.0))
  expect not area.contains(at(each(30.0, 180.0, 329.9), 0.0))
  expect Area { ra_to: 30.0 }.contains(at(360.0, 0.0))
  expect not Area { ra_from: 330.0 }.contains(at(360.0, 0.0))
}

test "an area with no width or no height is empty" {
  expect Area { ra_from: 30.0, ra_to: 30.0 }.is_empty()
  expect Area { ra_from: 360.0, ra_to: 0.0 }.is_empty()
  expect Area { dec_from: 10.0, dec_to: each(10.0, -10.0) }.is_empty()
  expect not Area { ra_from: 360.0, ra_to: 30.0 }.is_empty()
}

const ra_edges: List<RightAscension> = [0.0, 120.0, 240.0, 360.0]
const dec_edges: List<Declination> = [-90.0, 0.0, 90.0]

test "areas overlap exactly when some position is in both" {
  var areas = List<Area>()
  for ra_from in ra_edges {
    for ra_to in ra_edges {
      for dec_from in dec_edges {
        for dec_to in dec_edges { areas.push(Area { ra_from, ra_to, dec_from, dec_to }) }
      }
    }
  }

  corners = ra_edges.flat_map(ra => dec_edges.map(dec => at(ra, dec)))
  for a in areas {
    for b in areas {
      expect a.overlaps(b) == corners.any(corner => a.contains(corner) and b.contains(corner))
    }
  }
}
