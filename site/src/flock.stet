// The birds together, and the food that the waves leave for them.
import ./bird { Bird, Temper }
import ./grid { columns }
import ./shore { Shore }
import ./vector { Vector }

// They're listed from the boldest to the most timid.
pub table Name | title: Str | plumage: Literal | margin: bird.Margin | lead_time: F64
    | probe_time: F64 {
  pip   | "Pip"   | "#c0692f" | 4  | 0.3 | 0.45
  skiff | "Skiff" | "#7c8794" | 8  | 0.4 | 0.6
  dot   | "Dot"   | "#c19a55" | 12 | 0.5 | 0.5
  wick  | "Wick"  | "#75553f" | 16 | 0.6 | 0.7
  moth  | "Moth"  | "#a8968c" | 20 | 0.7 | 0.55
}

// A wave strands morsels, which burrow out of reach within this many seconds.
pub const morsel_life = 13.0

pub data Member { name: Name, bird: Bird, morsels: Int = 0 }

pub type Flock {
  pub readonly shore: Shore,
  pub readonly members: List<Member>,

  // How many seconds are left to catch the morsel in each column.
  pub readonly food: List<F64>,
}
  // A bird feeds only where the sand is uncovered, from its tail to the tip of its bill.
  claim every member in @members {
    member.bird.activity != :feeding or member.bird.is_on_dry_sand(@shore)
  }

pub fn Flock.new(shore: Shore) -> Flock {
  Flock {
    members: Name.all.map(name => newcomer(name, shore)),
    shore,
    food: List.filled(columns, 0.0),
  }
}

fn newcomer(name: Name, shore: Shore) -> Member {
  column = shore.nearest_dry(0, name.margin + 4, 60, 200) else 200
  temper = Temper { margin: name.margin, lead_time: name.lead_time, probe_time: name.probe_time }
  position = Vector { x: F64(column), y: F64(shore.spots[column].sand) / 10.0 }
  Member { name, bird: Bird { temper, position } }
}

pub fn Flock.advance(edit self, shore: Shore, seconds: F64) {
  claim @shore == shore and @members.size == old @members.size

  // No morsel is ever taken from under the water.
  claim every i, member in @members {
    member.morsels == old @members[i].morsels or member.bird.is_on_dry_sand(shore)
  }

  for column, edit time_left in @food {
    time_left = if shore.is_covered(column) { morsel_life } else { max(time_left - seconds, 0.0) }
  }

  for edit member in @members { member.advance(shore, edit @food, seconds) }
  @shore = shore
}

fn Member.advance(edit self, shore: Shore, edit food: List<F64>, seconds: F64) {
  claim @bird.activity != :feeding or @bird.is_on_dry_sand(shore)
  claim @morsels == old @morsels or @bird.is_on_dry_sand(shore)

  @bird.advance(shore, seconds)
  is_probing_deep = @bird.activity == :feeding and @bird.activity_time >= 0.25
  bill = @bird.column() + @bird.facing.step * bird.reach
  if is_probing_deep and food[bill] > 0.0 {
    food[bill] = 0.0
    @morsels += 1
  }
}
