// Questions about a scene, and what every scene should be like.
import ../glass
import ../grid { column_at }
import ../scene { Scene }
import ../vector { Vector }

pub fn waterline(scene: Scene) -> Int {
  scene.shore.spots.find_last_where(spot => spot.is_covered) else 0
}

pub fn droplets_in(scene: Scene) -> Int { scene.water.droplets + scene.oil.droplets }

// Whether a point is drawn blue, by how many of the water's edges are above it.
pub fn is_under_water(scene: Scene, point: Vector) -> Bool {
  var crossings = 0
  for edge in scene.water_edges {
    for i, start in edge {
      end = edge[(i + 1) % edge.size]
      if (start.x <= point.x) == (end.x <= point.x) { continue }
      if start.y + (end.y - start.y) * (point.x - start.x) / (end.x - start.x) > point.y {
        crossings += 1
      }
    }
  }

  crossings % 2 == 1
}

// An edge goes right through the center of a cell that's exactly half water.
pub fn is_inside_edges(scene: Scene, center: Vector) -> Bool {
  is_under_water(scene, center) or scene.water_edges.any(edge => edge.has(center))
}

// Sand that's drawn under more than a film of water is covered, and sand that's covered has water
// drawn in one of its six cells.
pub fn expect_survey_matches_edges(scene: Scene) {
  for column in 42..205 {
    (x, sand) = (F64(column) + 0.5, scene.ground[column])
    if scene.shore.is_covered(column) {
      expect any row in 0..6 {
        is_inside_edges(scene, Vector { x, y: sand.floor() + F64(row) + 0.5 })
      }
    } else {
      expect not is_under_water(scene, Vector { x, y: sand + 0.6 })
    }
  }
}

// A bill is drawn 3.7 cells from the feet, so its tip can be over the fourth column. That may have
// a castle, whose inside the water's edges say nothing about.
pub fn expect_diners_are_dry(scene: Scene) {
  for member in scene.members {
    if member.bird.activity != :feeding { continue }
    for column in member.bird.column() - 4..=member.bird.column() + 4 {
      expect not is_under_water(scene, Vector {
        x: F64(column) + 0.51,
        y: scene.ground[column] + 0.6,
      })
    }
  }
}

// The sand is painted over the droplets, and the glass cuts them off.
pub fn expect_droplets_in_view(scene: Scene) {
  for droplet in scene.water_droplets + scene.oil_droplets {
    (x, y) = (droplet.position.x, droplet.position.y)
    expect glass.cork < x < glass.base and glass.bottom_at(x) < y < glass.top_at(x)

    // The steepest sand is this much lower at a column's edge than at its middle.
    expect y + droplet.radius() > scene.sand[column_at(x)] - 0.4
  }
}

pub fn expect_same_amounts(scene: Scene) {
  expect scene.water.total() == 26_183_508 and scene.oil.total() == 71_856_492
  expect scene.ground[42..206].sum().is_near(3200.0, 0.001)
}

pub fn expect_same_sand(scene: Scene, before: Scene) {
  expect scene.ground == before.ground and scene.most_waves == before.most_waves
  expect scene.castles.map(castle => (castle.grains, castle.waves))
    == before.castles.map(castle => (castle.grains, castle.waves))
}

// Glitter is smaller than any foam.
pub fn expect_level_and_clear(scene: Scene) {
  expect scene.pose.tilt.abs() < 0.0001 and scene.pose.offset.length() < 0.001
  expect droplets_in(scene) == 0 and scene.flecks.all(fleck => fleck.size < 0.12)
}

// The height of the water's surface at each place where it's drawn above the ground.
pub fn surface_of(scene: Scene) -> List<Vector> {
  scene.water_edges.flat_map(edge => edge).filter(point => {
    column = column_at(point.x)
    3 < column < 204
      and every near in column - 1..=column + 1 { point.y > scene.ground[near] + 0.5 }
  })
}

// Water that's side by side is at one height, and none is drawn above any other.
pub fn expect_flat(scene: Scene) {
  surface = surface_of(scene).sorted_by(point => column_at(point.x))
  expect surface.size > 30
  for i in 1..surface.size {
    if surface[i].x - surface[i - 1].x < 1.5 { expect surface[i].y.is_near(surface[i - 1].y, 0.01) }
  }
}
