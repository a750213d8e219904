// The birds together, and the food that the waves leave for them.
import ./bird { Bird, Margin, Temper }
import ./grid { columns }
import ./shore { Shore }
import ./vector { Vector }

// They're listed from the boldest to the most timid.
pub table Name | title: Str | plumage: Literal | margin: Margin | lead_time: F64 | probe_time: F64 {
  pip          | "Pip"      | "#c0692f"        | 4              | 0.3            | 0.45
  skiff        | "Skiff"    | "#7c8794"        | 8              | 0.4            | 0.6
  dot          | "Dot"      | "#c19a55"        | 12             | 0.5            | 0.5
  wick         | "Wick"     | "#75553f"        | 16             | 0.6            | 0.7
  moth         | "Moth"     | "#a8968c"        | 20             | 0.7            | 0.55
}

// A wave strands a morsel in each column, which burrows out of reach once the sand has dried.
const drying_time = 13.0

// Dampness runs from 1 under the water down to 0.
pub data Patch { dampness: F64 = 0.0, has_morsel: Bool = false }

fn Patch.advance(edit self, is_covered: Bool, seconds: F64) {
  @dampness = if is_covered { 1.0 } else { max(@dampness - seconds / drying_time, 0.0) }
  @has_morsel = is_covered or (@has_morsel and @dampness > 0.0)
}

pub data Member { name: Name, bird: Bird, morsels: Int = 0 }

pub type Flock {
  pub readonly shore: Shore,
  pub readonly members: List<Member>,
  pub readonly patches: List<Patch>,
}
  claim @patches.size == columns
  // A bird feeds only where the sand is uncovered, from its tail to the tip of its bill.
  claim every member in @members {
    member.bird.activity != :feeding or member.bird.is_on_dry_sand(@shore)
  }
  // No bird is ever inside a castle.
  claim every member in @members { not member.bird.is_in_castle(@shore) }
  // No two birds ever feed less than four columns apart.
  claim every i, one in @members {
    every j, other in @members { i == j or one.bird.is_feeding_clear_of(other.bird) }
  }
  // A bird runs only with its back to water that's really there.
  claim every member in @members {
    member.bird.activity != :running
      or (member.bird.front(member.bird.facing.opposite()) is some(front)
        and @shore.is_covered(front.column))
  }

// Each bird starts on the first dry sand that has room for its margin.
pub fn Flock.new(shore: Shore) -> Flock {
  places = Name.all.map(name => {
    F64(shore.nearest_dry(0, name.margin + 4, name.margin + 4, 60, 200) else 200)
  })

  Flock.placed(shore, places)
}

// Each bird stands on the ground, so far along the bottle. The boldest's place comes first.
pub fn Flock.placed(shore: Shore, places: [F64]) -> Flock {
  require places.size == Name.all.size

  Flock {
    members: Name.all.map(name => newcomer(name, places[Int(name)], shore)),
    shore,
    patches: List.filled(columns, Patch {}),
  }
}

fn newcomer(name: Name, x: F64, shore: Shore) -> Member {
  claim result.bird.activity == :watching and not result.bird.is_in_castle(shore)

  temper = Temper { margin: name.margin, lead_time: name.lead_time, probe_time: name.probe_time }
  var bird = Bird { temper, position: Vector { x } }
  bird.position.y = bird.ground(shore)
  Member { name, bird }
}

// Whether each bird looked at the shore from where it was, and heeded it.
pub spec fn Flock.has_heeded(self, before: Flock, seconds: F64) -> Bool {
  @members.size == before.members.size and every i, member in @members {
    earlier = before.members[i]
    member.name == earlier.name and member.bird.has_heeded(earlier.bird, @shore, seconds)
  }
}

pub fn Flock.advance(edit self, shore: Shore, seconds: F64) {
  claim @shore == shore and @members.size == old @members.size
  claim @has_heeded(old self, seconds)

  // No morsel is ever taken from under the water, or by a bird that has water within its reach.
  claim every column, patch in @patches { patch.has_morsel or not shore.is_covered(column) }
  claim every i, member in @members {
    member.morsels == old @members[i].morsels or member.bird.is_on_dry_sand(shore)
  }

  // A bird catches one at a time, and only while it's feeding.
  claim every i, member in @members {
    member.morsels == old @members[i].morsels
      or (member.morsels == old @members[i].morsels + 1 and member.bird.activity == :feeding)
  }

  for column, edit patch in @patches { patch.advance(shore.is_covered(column), seconds) }

  // They go in turn, so two can't both take the same place to feed.
  for i in 0..@members.size {
    var others = @members.map(member => member.bird)
    others.remove(i)
    @members[i].advance(shore, others, edit @patches, seconds)
  }

  @shore = shore
}

fn Member.advance(
  edit self,
  shore: Shore,
  others: [Bird],
  edit patches: List<Patch>,
  seconds: F64,
) {
  claim @bird.activity != :feeding or @bird.is_on_dry_sand(shore)
  claim @bird.activity != :feeding or @bird.has_room_to_feed(others)
  claim not @bird.is_in_castle(shore)
  claim @morsels == old @morsels or @bird.is_on_dry_sand(shore)
  claim @name == old @name and @bird.has_heeded(old @bird, shore, seconds)

  // Each morsel that it gains has gone from an uncovered column within its reach.
  claim if @morsels == old @morsels {
    identical(patches, old patches)
  } else {
    @morsels == old @morsels + 1 and @bird.activity == :feeding and any column in 0..patches.size {
      (column - @bird.column()).abs() <= bird.reach
        and not shore.is_covered(column)
        and old patches[column].has_morsel
        and not patches[column].has_morsel
    }
  }

  claim patches.size == old patches.size
  claim every column, patch in patches {
    identical(patch, old patches[column]) or not shore.is_covered(column)
  }

  @bird.advance(shore, seconds, others: others)
  is_probing_deep = @bird.activity == :feeding and @bird.activity_time >= 0.25
  bill = @bird.column() + @bird.facing.step * bird.reach
  if is_probing_deep and patches[bill].has_morsel {
    patches[bill].has_morsel = false
    @morsels += 1
  }
}
