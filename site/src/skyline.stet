// The inland city that's outside the window, a long way from any shore.
import random

data Building { x: Int, width: Int, height: Int }

const far_buildings = street(3, 150)
const near_buildings = street(8, 85)

fn street(seed: Int, tallest: Int) -> List<Building> {
  var rng = random.new(seed)
  var buildings = List<Building>(), x = 0
  while x < 1600 {
    width = rng.between(28, 74)
    buildings.push(Building { x, width, height: rng.between(tallest / 3, tallest) })
    x += width + rng.between(-4, 6)
  }

  buildings
}

fn walls(buildings: [Building]) -> Text {
  buildings.map(it => "M{it.x} 260v-{60 + it.height}h{it.width}V260").join("")
}

fn lit_windows(buildings: [Building]) -> Text {
  var rng = random.new(5), windows = ""
  for building in buildings {
    for x in building.x + 6..building.x + building.width - 8 by 9 {
      for y in 208 - building.height..260 by 12 {
        if rng.chance(0.16) { windows += "M{x} {y}h4v6h-4" }
      }
    }
  }

  windows
}

pub view Skyline() {
  <svg
    class="skyline"
    viewBox="0 0 1600 260"
    preserveAspectRatio="xMidYMax slice"
    aria-hidden="true"
  >
    <path d={walls(far_buildings)} fill="#e3ab9b"/>
    <path d={walls(near_buildings)} fill="#c58f92"/>
    <path d={lit_windows(near_buildings)} fill="#ffe2a6"/>
  </svg>
}
