// What passes between the page and the world in the bottle, once a frame.
import ./castle { Castle, FallenFlag }
import ./flock { Member, Patch }
import ./foam { Fleck }
import ./liquid { Droplet }
import ./motion { Pose, Swell }
import ./shore { Shore }
import ./vector { Vector }

// What's being done to the bottle. The cradle rocks it unless it's held, and the sand is drawn
// toward the finger, if there is one.
pub data Handling { swell: Swell = :still, held: Pose? = none, finger: Vector? = none }

pub fn Handling.has_hand_on(self) -> Bool { @held is not none or @finger is not none }

// The units of one liquid, as they were just counted.
pub data Count { in_layer: Int = 0, in_droplets: Int = 0, droplets: Int = 0 }

pub fn Count.total(self) -> Int {
  claim result == @in_layer + @in_droplets

  @in_layer + @in_droplets
}

pub spec fn Count.tallies(self, droplets: [Droplet]) -> Bool {
  @droplets == droplets.size and @in_droplets == droplets.sum(droplet => droplet.units)
}

pub data Scene {
  seconds: F64,
  pose: Pose,

  // The height of the ordinary sand in each column, and of that with any castle that's on it.
  sand: List<F64>,
  ground: List<F64>,
  castles: List<Castle>,
  fallen_flags: List<FallenFlag>,
  most_waves: Int,
  water_edges: List<List<Vector>>,
  water_colors: List<u8>,
  water_droplets: List<Droplet>,
  oil_droplets: List<Droplet>,
  flecks: List<Fleck>,
  water: Count,
  oil: Count,
  shore: Shore,
  members: List<Member>,
  patches: List<Patch>,
}
