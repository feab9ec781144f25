fn point(conditions: [F64], kp: F64) -> GridPoint {
  GridPoint { conditions, gains: Gains { kp, ki: kp / 2.0, kd: -kp } }
}

fn square() -> Schedule {
  Schedule([
    point([10.0, 4.0], 16.0),
    point([0.0, 0.0], 0.0),
    point([10.0, 0.0], 8.0),
    point([0.0, 4.0], 4.0),
  ])
}

test "gains are blended between the surrounding points" {
  expect square().gains_at([5.0, 0.0]) == Gains { kp: 4.0, ki: 2.0, kd: -4.0 }
  expect square().gains_at([0.0, 1.0]).kp == 1.0
  expect square().gains_at([5.0, 1.0]).kp == 5.5
}

test "beyond the grid, the gains are those at its edge" {
  expect square().gains_at([1e100, 99.0]).kp == 16.0
  expect square().gains_at([-5.0, 2.0]).kp == 2.0
}

test "one point gives the same gains everywhere, with no conditions or very many" {
  count = each(0, 1, 100_000)
  schedule = Schedule([point(List.filled(count, 1.0), 3.0)])
  expect schedule.gains_at(List.filled(count, 7.0)).kp == 3.0
  expect schedule.region_of(List.filled(count, 7.0)) == 0
}

test "a table that isn't a full grid of usable numbers is refused" {
  bad = each(F64.nan(), F64.infinity(), -1e101)
  good = point([0.0], 1.0)
  expect Schedule([]) fails :no_points
  expect Schedule([good, point([1.0, 2.0], 1.0)]) fails :wrong_condition_count(1)
  expect Schedule([good, point([bad], 1.0)]) fails :bad_number(1)
  for gains in [Gains { kp: bad }, Gains { kp: 1.0, ki: bad }, Gains { kp: 1.0, kd: bad }] {
    expect Schedule([GridPoint { ..good, gains }]) fails :bad_number(0)
  }

  expect refusal([good, point([1.0], 1.0), point([-0.0], 2.0)]) == "gains are given twice for [0]"
  expect refusal([point([0.0, 0.0], 1.0), point([1.0, 1.0], 1.0)])
    == "the grid has no gains for [0, 1]"
}

fn refusal(points: [GridPoint]) -> Text {
  _ = Schedule(points) catch e { return "{e}" }
  "accepted"
}

test "a table is accepted exactly when it has each combination of its values once" {
  // Each of six places is given 0, 1 or 2 times, by a digit of `choice` in base 3.
  for choice in 1..729 {
    var places = List<(F64, F64)>()
    for at in reverse 0..6 {
      for _ in 0..choice / Int(3).pow(at) % 3 { places.push((F64(at % 3), F64(at / 3))) }
    }

    is_full = places.all(a => places.all(b => places.count(place => place == (a.0, b.1)) == 1))
    expect (refusal(places.map(((x, y)) => point([x, y], 1.0))) == "accepted") == is_full
  }
}

test "scattered points are refused, however large a grid they imply" {
  points = List.filled_by(50, at => point(List.filled(50, F64(at)), 1.0))
  expect Schedule(points) fails :missing_point(_)
}

// Linear blending has to reproduce any formula that's linear in each condition.
fn surface(x: F64, y: F64, z: F64) -> F64 { 1.0 + 2.0 * x - 3.0 * y + x * z + 0.1 * x * y * z }

fn uneven_cube() -> Schedule {
  var points = List<GridPoint>()
  for z in [127.0, -128.0] {
    for x in [-128.0, 3.0, 5.0, 127.0] {
      for y in [0.0, 127.0, -128.0] { points.push(point([x, y, z], surface(x, y, z))) }
    }
  }

  Schedule(points)
}

test "blending follows a multilinear surface over an uneven grid" (x: i8, y: i8, z: i8) {
  gains = uneven_cube().gains_at([F64(x), F64(y), F64(z)])
  expect gains.kp.is_near(surface(F64(x), F64(y), F64(z)), 1e-9)
  expect gains.ki == gains.kp / 2.0 and gains.kd == -gains.kp
}

test "each grid point has exactly its own gains, and is in its own region" {
  schedule = uneven_cube()
  for at, given in schedule.points {
    expect schedule.gains_at(given.conditions) == given.gains
    expect schedule.region_of(given.conditions) == at
  }
}

test "a point's gains reach no further than the cells that it's a corner of" {
  for loud in 0..16 {
    schedule = Schedule(List.filled_by(16, at => {
      point([F64(at / 4), F64(at % 4)], if at == loud { 1e100 } else { 1.0 })
    }))

    for x in -2..=8 {
      for y in -2..=8 {
        is_near =
          (x.clamp(0, 6) - loud / 4 * 2).abs() < 2 and (y.clamp(0, 6) - loud % 4 * 2).abs() < 2
        expect (schedule.gains_at([F64(x) / 2.0, F64(y) / 2.0]).kp != 1.0) == is_near
      }
    }
  }
}

test "no point is nearer than the region's, at any scale, and a tie goes up" (x: i8, y: i8, z: i8) {
  scale = F64(1.0).ldexp(each(-1060, 0, 320))
  schedule = Schedule(
    uneven_cube().points.map(given => point(given.conditions.map(value => value * scale), 1.0))
  )
  conditions = [F64(x) * scale, F64(y) * scale, F64(z) * scale]
  chosen = schedule.points[schedule.region_of(conditions)].conditions
  for other in schedule.points {
    for at, value in conditions {
      (mine, theirs) = ((chosen[at] - value).abs(), (other.conditions[at] - value).abs())
      expect mine < theirs or (mine == theirs and chosen[at] >= other.conditions[at])
    }
  }
}
