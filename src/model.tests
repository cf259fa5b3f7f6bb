// A plain model of one event of five swimmers, written from NOTES.md. It calls none of the
// register's code. The first three swim in heat 1, and the others in heat 2.
import ../share/position { Position, Reserve, Status }
import ../share/times { Time }

pub type Who = Int where 0 <= it < 5
pub type CloseTime = Int where 1 <= it <= 3  // With so few, ties are common.

pub type SmallFinal = Int where 1 <= it <= 4
pub type Club = otters | seals

// What an operator types: the touchpad and then the three watches.
pub type Slip = [CloseTime?; 4]

pub type Verdict =
  | confirm_heat_of(Who)
  | approve(Who)
  | reject(Who)
  | reverse_correction(Who)
  | disqualify(Who)
  | reinstate(Who)
  | swim_off(order: List<Who>)
  | reverse_swim_off(Who)
  | change_club(Who, Club)
  | withdraw(Who)
  | reverse_withdrawal(Who)
  | declare(draw: List<Who>)
  | resize(SmallFinal)

pub data Swimmer {
  club: Club = :otters,
  slip: Slip? = none,
  proposed: List<Time?> = [],  // at most one
  confirmed: Slip? = none,     // the slip as it was when their heat was confirmed
  corrections: List<Time?> = [],
  is_disqualified: Bool = false,
  is_withdrawn: Bool = false,
}

// What a start list is drawn up from: the finalists in groups that are level, and then each
// swimmer's spot as a reserve, club and time if she's on it.
pub data Field { finalists: List<List<Who>>, details: List<(Reserve?, Club, Time?)?> }

// `lanes` has who is in each, from lane 1 up.
pub data StartList { field: Field, lanes: List<Who?>, is_current: Bool = true }

// `history` has the lane of each reading or proposal, and none for each ruling.
pub data Model {
  final_size: Int,
  swimmers: List<Swimmer> = List.filled(5, Swimmer {}),
  history: List<Who?> = [],
  swim_offs: List<List<Who>> = [],  // the order of each that stands, oldest first
  lists: List<StartList> = [],
}

pub fn everyone() -> List<Who> { [0, 1, 2, 3, 4] }

fn heat_of(who: Who) -> List<Who> {
  if who < 3 { [0, 1, 2] } else { [3, 4] }
}

fn Swimmer.is_confirmed(self) -> Bool { @confirmed is not none }

fn Swimmer.is_timed(self) -> Bool { @is_confirmed() or not @corrections.is_empty() }

fn Swimmer.time(self) -> Time? {
  if not @corrections.is_empty() { return @corrections[@corrections.size - 1] }
  slip = @confirmed else try @slip
  if slip[0] is some(pad) { return pad }
  watches = slip[1..].filter_map(watch => watch).sorted()
  match watches.size {
    0 => none
    3 => watches[1]
    else => Time.of(watches.sum() / watches.size)
  }
}

// Each of these three returns whether it's accepted, and changes nothing if it isn't.
pub fn Model.enter(edit self, who: Who, typed: Slip) -> Bool {
  var slip = typed
  if @swimmers[who].slip is some(saved) {
    if typed.all(reading => reading is none) { return false }
    for i, reading in saved {
      if reading is none { continue }
      if typed[i] is not none { return false }
      slip[i] = reading
    }
  }

  @swimmers[who].slip = slip
  @history.push(who)
  true
}

pub fn Model.propose(edit self, who: Who, time: Time?) -> Bool {
  edit swimmer = @swimmers[who]
  if swimmer.slip is none or not swimmer.proposed.is_empty() or swimmer.time() == time {
    return false
  }

  swimmer.proposed.push(time)
  @history.push(who)
  true
}

pub fn Model.rule(edit self, verdict: Verdict, seen: Int) -> Bool {
  var ruled = copy self
  if @is_outdated(verdict, seen) or not ruled.carry_out(verdict) { return false }
  ruled.history.push(none)
  if ruled.field() != @field() or ruled.final_size != @final_size {
    for edit list in ruled.lists { list.is_current = false }
  }

  self = ruled
  true
}

pub fn Model.is_outdated(self, verdict: Verdict, seen: Int) -> Bool {
  about: List<Who> = match verdict {
    :confirm_heat_of(who) => heat_of(who)
    :approve(who)
      | :reject(who)
      | :reverse_correction(who)
      | :disqualify(who)
      | :reinstate(who)
      | :change_club(who, _)
      | :withdraw(who)
      | :reverse_withdrawal(who) => [who]
    :swim_off(_) | :reverse_swim_off(_) | :declare(_) => everyone()
    :resize(_) => []
  }

  seen < 0 or @history[seen..].any(lane => lane is not some(who) or about.has(who))
}

fn Model.carry_out(edit self, verdict: Verdict) -> Bool {
  match verdict {
    :confirm_heat_of(one) => {
      waiting = heat_of(one).filter(who => not @swimmers[who].is_confirmed())
      for who in waiting {
        edit swimmer = @swimmers[who]
        if swimmer.slip is none or not swimmer.proposed.is_empty() { return false }
        swimmer.confirmed = swimmer.slip
      }

      not waiting.is_empty()
    }
    :approve(who) => {
      time = @swimmers[who].proposed.pop() else return false
      @swimmers[who].corrections.push(time)
      true
    }
    :reject(who) => @swimmers[who].proposed.pop() is not none
    :reverse_correction(who) => @swimmers[who].corrections.pop() is not none
    :disqualify(who) =>
      @swimmers[who].slip is not none and not replace(edit @swimmers[who].is_disqualified, true)
    :reinstate(who) => replace(edit @swimmers[who].is_disqualified, false)
    :change_club(who, club) =>
      @swimmers[who].slip is not none and replace(edit @swimmers[who].club, club) != club
    :withdraw(who) =>
      @positions()[who].place is not none and not replace(edit @swimmers[who].is_withdrawn, true)
    :reverse_withdrawal(who) => replace(edit @swimmers[who].is_withdrawn, false)
    :declare(draw) => @declare(draw)
    :resize(size) =>
      @swimmers.any(it => it.slip is not none) and replace(edit @final_size, size) != size
    :swim_off(order) => {
      is_due = @swimmers.all(it => it.is_confirmed()) and order.sorted() == @tied()
      @swim_offs.push(order)
      is_due and not order.is_empty()
    }
    :reverse_swim_off(who) => {
      newest = @swim_offs.find_last_where(order => order.has(who)) else return false
      _ = @swim_offs.remove(newest)
      true
    }
  }
}

// The lanes in the order that they're given out, for a final of one to four.
const lane_orders: List<List<Int>> = [[1], [1, 2], [2, 3, 1], [2, 3, 1, 4]]

fn Model.declare(edit self, draw: [Who]) -> Bool {
  field = @field()
  is_ready = @swimmers.all(it => it.is_confirmed() and it.proposed.is_empty())
    and @positions().all(it => it.status is not :swim_off)
    and not field.finalists.is_empty()
    and @lists.all(list => not list.is_current)

  var seeds = List<Who>(), drawn = 0
  for group in field.finalists {
    if group.size == 1 {
      seeds.push(group[0])
      continue
    }

    if drawn + group.size > draw.size { return false }
    lots = draw[drawn..drawn + group.size]
    if lots.sorted() != group { return false }
    seeds.extend(lots)
    drawn += group.size
  }

  var lanes: List<Who?> = List.filled(@final_size, none)
  for seed, who in seeds { lanes[lane_orders[@final_size - 1][seed] - 1] = who }
  @lists.push(StartList { field, lanes })
  is_ready and drawn == draw.size
}

fn Model.field(self) -> Field {
  board = @positions()
  Field {
    finalists: @qualifying_order()
      .filter(group => group.any(who => board[who].status is :in_final)),
    details: everyone().map(who => {
      is_listed = board[who].status is :in_final or board[who].reserve is not none
      if is_listed {
        some((board[who].reserve, @swimmers[who].club, board[who].time))
      } else {
        none
      }
    }),
  }
}

// One way that the lots could fall.
pub fn Model.draw(self, is_backward: Bool) -> List<Who> {
  level = @field().finalists.filter(group => group.size > 1)
  level.flat_map(group => if is_backward { group.reversed() } else { copy group })
}

pub fn Model.tied(self) -> List<Who> {
  board = @positions()
  for_last_place = everyone().filter(who => board[who].status is :swim_off)
  if not for_last_place.is_empty() { return for_last_place }
  everyone().filter(who => board[who].reserve == :tied)
}

// Hands out places to everyone, and then spots in the final to those who haven't withdrawn.
pub fn Model.positions(self) -> List<Position> {
  var board = @swimmers.map(it => {
    time = if it.is_timed() { it.time() } else { none }
    if it.is_disqualified { return Position { status: :disqualified, time } }
    Position { status: if it.is_timed() { :no_time } else { :waiting }, time }
  })

  var placed = 0
  for group in @ranking(everyone()) {
    for who in group {
      board[who] = Position { ..board[who], status: :withdrawn, place: placed + 1 }
    }

    placed += group.size
  }

  var ahead = 0
  for group in @qualifying_order() {
    var status = Status.swim_off
    if ahead >= @final_size { status = :out }
    if ahead + group.size <= @final_size { status = :in_final }
    for who in group { board[who].status = status }
    ahead += group.size
  }

  // Whoever's group covers each of the next two spots has it.
  spots = @qualifying_order().flat_map(group => List.filled(group.size, copy group))
  for i, alone in [Reserve.first, :second] {
    group = spots.get(@final_size + i) else continue
    for who in group {
      if board[who].status is :swim_off { continue }
      board[who].reserve = if group.size == 1 { alone } else { :tied }
    }
  }

  board
}

pub fn Model.qualifying_order(self) -> List<List<Who>> {
  @ranking(everyone().filter(who => not @swimmers[who].is_withdrawn))
}

// From the fastest to the slowest, in groups that are level.
fn Model.ranking(self, field: [Who]) -> List<List<Who>> {
  @groups_with(field, 1) + @groups_with(field, 2) + @groups_with(field, 3)
}

// Those with this time are one group, unless they all swam off together. The newest such counts.
fn Model.groups_with(self, field: [Who], time: Time) -> List<List<Who>> {
  level = field.filter(who => {
    swimmer = @swimmers[who]
    swimmer.is_timed() and not swimmer.is_disqualified and swimmer.time() == time
  })

  order = @swim_offs.last_where(it => level.all(who => it.has(who))) else return [level]
  order.filter(who => level.has(who)).map(who => List.filled(1, who))
}
