// Draws up a final's start list, and says whether one is still true.
import calls
import ../share/pool { FinalSize, Spot }
import ./qualifying
import ./records { FinalLine, FinalList, Qualifier }
import ./sheet { Sheet }
import ./start_list { Clubs }

// The finalists and the reserves, in order of heat and lane.
pub fn qualifiers(sheet: Sheet) -> List<Qualifier> {
  claim every it in result {
    any i in 0..sheet.lanes.size { qualifier_in(sheet, i) == it }
  }

  claim every i in 0..sheet.lanes.size {
    if qualifier_in(sheet, i) is some(it) { result.has(it) }
  }

  (positions, order) = (sheet.positions(), qualifying.order(sheet.results(), sheet.final_size))
  var found = List<Qualifier>()
  for i, lane in sheet.lanes {
    if positions[i].status is not :in_final and positions[i].reserve is none { continue }
    found.push(Qualifier {
      spot: lane.spot,
      swimmer: lane.swimmer,
      club_id: lane.club_id,
      time: positions[i].time else panic("she has a place"),
      rank: order[i].place else panic("she hasn't withdrawn"),
      reserve: positions[i].reserve,
    })
  }

  found
}

// The swimmer in the sheet's lane with this index, if the board has her as a finalist or a reserve.
spec fn qualifier_in(sheet: Sheet, i: Int) -> Qualifier? {
  (lane, position) = (try sheet.lanes.get(i), try sheet.positions().get(i))
  if position.status is not :in_final and position.reserve is none { return none }
  Qualifier {
    spot: lane.spot,
    swimmer: lane.swimmer,
    club_id: lane.club_id,
    time: try position.time,
    rank: try qualifying.order(sheet.results(), sheet.final_size).get(i)?.place,
    reserve: position.reserve,
  }
}

// The finalists who have to draw lots, by rank and otherwise in the order given.
pub fn level(qualifiers: [Qualifier]) -> List<Qualifier> {
  finalists = qualifiers.filter(it => it.reserve is none)
  finalists.filter(one => finalists.count(it => it.rank == one.rank) > 1).sorted_by(it => it.rank)
}

pub fn draw_up(sheet: Sheet, clubs: Clubs, draw: [Spot], entry: Int) -> FinalList {
  claim if succeeds { is_true_of(result, sheet) and result.superseded_by is none }

  // Whatever the draw, nobody is seeded before someone who is ahead of her.
  claim if succeeds {
    every i in 1..result.lines.size {
      result.lines[i - 1].qualifier.rank <= result.lines[i].qualifier.rank
    }
  }

  // Each finalist has her seed's lane, and a reserve has none.
  claim if succeeds {
    every i, line in result.lines {
      line.lane
        == if line.qualifier.reserve is none { some(lane_for(i, sheet.final_size)) } else { none }
    }
  }

  seeds = qualifiers(sheet).sorted_by(it => (it.rank, draw.find(it.spot) else 0))
  if level(seeds).map(it => it.spot) != draw {
    fail calls.invalid(
      if draw.is_empty() {
        "Some finalists are level, so enter the order that they were drawn in."
      } else {
        "The draw has to order just the finalists who are level, and pass nobody who is ahead."
      }
    )
  }

  lines = List.filled_by(seeds.size, i => FinalLine {
    qualifier: seeds[i],
    club: clubs.get(seeds[i].club_id) else panic("a club is added with its first swimmer"),
    lane: if seeds[i].reserve is none { lane_for(i, sheet.final_size) } else { none },
  })

  FinalList { entry, lines }
}

// The first seed, which is 0, has the middle lane. The rest go outward, higher first.
fn lane_for(seed: Size, lanes: FinalSize) -> Int {
  middle = (lanes + 1) / 2
  if seed % 2 == 1 { middle + (seed + 1) / 2 } else { middle - seed / 2 }
}

// Each seed has a lane of her own in the pool, which is no nearer its middle than a better seed's.
pub proof fn lanes_go_outward(better: Size, worse: Size, lanes: FinalSize) {
  require better < worse < lanes

  spec (middle, near, far) = (lane_for(0, lanes), lane_for(better, lanes), lane_for(worse, lanes))
  claim 2 * middle == lanes or 2 * middle == lanes + 1
  claim 1 <= near <= lanes and 1 <= far <= lanes
  claim (near - middle).abs() < (far - middle).abs()
    or (near - middle == middle - far and near > far)
}

expect List.filled_by(8, seed => lane_for(seed, 8)) == [4, 5, 3, 6, 2, 7, 1, 8]
expect List.filled_by(5, seed => lane_for(seed, 5)) == [3, 4, 2, 5, 1]

// Whether the list has just the present finalists and reserves, with their ranks, names, clubs and
// times.
pub fn is_true_of(list: FinalList, sheet: Sheet) -> Bool {
  present = qualifiers(sheet)
  list.lines.all(line => present.has(line.qualifier))
    and present.all(it => list.lines.any(line => line.qualifier == it))
}
