// An event's history, put into words.
import ../share/direction { isolated }
import ../share/pool { FinalSize, Spot }
import ../share/position { Position, Status, ordinal }
import ../share/readings { Device, Readings }
import ../share/roles { Role }
import ../share/ruling { Ruling }
import ../share/times
import ./details { Details }
import ./records { Deed, Effect, Entry, FinalList, Retiming, Signature }
import ./seeding
import ./sheet { Sheet }
import ./state { State }

pub type EntryKind =
  | readings
  | heat
  | disqualification
  | reinstatement
  | proposal
  | correction
  | rejection
  | swim_off
  | reversal
  | relisting
  | withdrawal
  | declaration
  | resizing

pub data Signer { name: Text, role: Role, at: Moment }

// What a change means for a swimmer's spot in the final.
pub type Crossing = into_final | into_swim_off | out_of_final

pub data Move {
  key spot: Spot,
  swimmer: Text,
  before: Position,
  after: Position,
  crossing: Crossing?,
}

// `moves` has each swimmer whose spot in the final or as a reserve changes, and any that a ruling
// singles out. Those who only go up or down the standings are counted, and their own stories have
// the rest.
pub data Consequences {
  moves: List<Move> = [],
  others_moved: Int = 0,
  lane_changes: List<LaneChange> = [],  // since the list before, if this declares the final again
  new_size: FinalSize? = none,          // if this changes the number of places in the final
  supersedes: Int? = none,              // the number of the list that this puts out of date
}

// A swimmer's lane in the final, on one start list and on the next.
pub data LaneChange { key spot: Spot, swimmer: Text, from: Int?, to: Int? }

pub data ShownEntry {
  key number: Int,
  kind: EntryKind,
  headline: Text,
  detail: Text,
  lines: List<Text>,  // a declaration's lanes, lots and reserves
  reason: Text?,
  signer: Signer,
  consequences: Consequences,
  answer: Text?,  // what a later entry did with this one, as in "Reversed by #12"
  issues: Int?,   // the number of the final's start list, if this declares it
}

pub fn newest_first(db: State, event_id: Int, sheet: Sheet) -> List<ShownEntry> {
  var answers = Map<Int, Text>(), shown = List<ShownEntry>()
  for row in db.history.all().under(event_id).reversed() {
    (number, entry) = (row.key().1, row.value())
    if entry.deed is :ruled(decision) and decision.answers is some(earlier) {
      answers[earlier] = "{verdict(decision.ruling)} by #{number}"
    }

    if entry.deed.supersedes() is some(list) {
      answers[sheet.final_lists[list - 1].entry] = "Superseded by #{number}"
    }

    shown.push(ShownEntry {
      number,
      kind: kind(entry.deed),
      headline: headline(sheet, entry.deed),
      detail: detail(sheet, entry.deed),
      lines: lines_of(sheet, entry.deed),
      reason: entry.deed.reason(),
      signer: signer(entry.signature),
      consequences: consequences_in(sheet, entry),
      answer: answers.get(number),
      issues: entry.deed.issues(),
    })
  }

  shown
}

pub fn signer(signature: Signature) -> Signer {
  Signer { name: signature.name, role: signature.role, at: signature.at }
}

// What a ruling did to its event, or would do if it were signed.
pub data Ruled {
  ruling: Ruling,
  details: Details,
  supersedes: Int?,
  lanes: [Spot],
  effects: [Effect],
}

// Readings and proposals move nobody.
fn consequences_in(sheet: Sheet, entry: Entry) -> Consequences {
  :ruled(decision) = entry.deed else return Consequences {}
  consequences(sheet, Ruled {
    ruling: decision.ruling,
    details: Details.of(decision, sheet.final_lists),
    supersedes: decision.supersedes,
    lanes: entry.lanes,
    effects: entry.effects,
  })
}

pub fn consequences(sheet: Sheet, ruled: Ruled) -> Consequences {
  Ruled { ruling, details, supersedes, lanes, effects } = ruled
  all = effects.map(effect => move_of(sheet, effect))
  moves = all
    .filter(
      move => move.crossing is not none
        or move.before.reserve != move.after.reserve
        or lanes == [move.spot]
    )
    .sorted_by(move => move.after.place else Int.max_value())
  others_moved = effects.count(effect => {
    is_by_others(effect, ruling, lanes) and not moves.any(move => move.spot == effect.spot)
  })

  Consequences {
    moves,
    others_moved,
    lane_changes: lane_changes(sheet, details),
    new_size: if details is :resizes(change) { change.to } else { none },
    supersedes,
  }
}

// Whether this swimmer moved though her own result stayed as it was. Confirming a heat is about all
// of its lanes, but one that already has a place keeps the corrected time that gave it.
pub fn is_by_others(effect: Effect, ruling: Ruling?, lanes: [Spot]) -> Bool {
  not lanes.has(effect.spot)
    or (ruling is some(:confirm_heat(_)) and effect.before.place is not none)
}

pub fn move_of(sheet: Sheet, effect: Effect) -> Move {
  Effect { spot, before, after } = effect
  Move {
    spot,
    swimmer: sheet.name_in(spot),
    before,
    after,
    crossing: crossing(before.status, after.status),
  }
}

// Whoever gains, changes or loses a lane, if the final has been declared before.
fn lane_changes(sheet: Sheet, details: Details) -> List<LaneChange> {
  :declares(number, list) = details else return []
  earlier = sheet.final_lists[..number - 1]
  if earlier.is_empty() { return [] }
  sheet.lanes
    .filter(lane => earlier.last()?.lane_of(lane.spot) != list.lane_of(lane.spot))
    .map(lane => lane_change(sheet, earlier, list, lane.spot))
    .sorted_by(change => (change.to is none, change.from else Int.max_value()))
}

pub fn lane_change(sheet: Sheet, earlier: [FinalList], list: FinalList, spot: Spot) -> LaneChange {
  LaneChange {
    spot,
    swimmer: sheet.name_in(spot),
    from: earlier.last()?.lane_of(spot),
    to: list.lane_of(spot),
  }
}

table crossing(before: Status, after: Status) -> Crossing? {
  :in_final              | :in_final => none
  :swim_off              | :swim_off => none
  _                      | :in_final => :into_final
  _                      | :swim_off => :into_swim_off
  :in_final or :swim_off | _         => :out_of_final
  _                      | _         => none
}

fn kind(deed: Deed) -> EntryKind {
  match deed {
    :entered(_, _) => :readings
    :proposed(_, _, _) => :proposal
    :ruled(decision) => match decision.ruling {
      :confirm_heat(_) => :heat
      :disqualify(_) => :disqualification
      :reinstate(_) => :reinstatement
      :approve(_) => :correction
      :reject(_) => :rejection
      :settle_swim_off(_) => :swim_off
      :reverse_correction(_) | :reverse_swim_off(_) | :reverse_withdrawal(_) => :reversal
      :relist(_, _, _) => :relisting
      :withdraw(_) => :withdrawal
      :declare(_) => :declaration
      :resize(_) => :resizing
    }
  }
}

// What was done, by whom and why, for a referee who has missed the entry.
pub fn line(sheet: Sheet, entry: Entry) -> Text {
  parts: [Text] = [
    "{headline(sheet, entry.deed)}, by {isolated(entry.signature.name)}",
    detail(sheet, entry.deed),
    entry.deed.reason() else "",
    entry.deed.supersedes().map(number => "Start list {number} superseded") else "",
  ]
  parts.filter(part => not part.is_empty()).join(" · ")
}

fn headline(sheet: Sheet, deed: Deed) -> Text {
  match deed {
    :entered(spot, _) => "Readings entered for {sheet.mention(spot)}"
    :proposed(spot, _, _) => "Correction proposed for {sheet.mention(spot)}"
    :ruled(decision) => ruling_headline(sheet, decision.ruling)
  }
}

fn ruling_headline(sheet: Sheet, ruling: Ruling) -> Text {
  match ruling {
    :confirm_heat(heat) => "Heat {heat} made official"
    :disqualify(spot) => "{sheet.mention(spot)} disqualified"
    :reinstate(spot) => "{sheet.mention(spot)} reinstated"
    :approve(spot) => "Correction approved for {sheet.mention(spot)}"
    :reject(spot) => "Correction rejected for {sheet.mention(spot)}"
    :reverse_correction(spot) => "Correction reversed for {sheet.mention(spot)}"
    :settle_swim_off(order) => "Swim-off won by {sheet.mention(order[0])}"
    :reverse_swim_off(_) => "Swim-off reversed"
    :relist(spot, _, _) => "Name or club corrected for {sheet.mention(spot)}"
    :withdraw(spot) => "{sheet.mention(spot)} withdrawn from the final"
    :reverse_withdrawal(spot) => "Withdrawal reversed for {sheet.mention(spot)}"
    :declare(_) => "Final declared"
    :resize(size) => "Final changed to {size.with_noun("place", "places")}"
  }
}

pub fn detail(sheet: Sheet, deed: Deed) -> Text {
  match deed {
    :entered(_, readings) => readings_words(readings)
    :proposed(_, retiming, _) => retiming_words(retiming)
    :ruled(decision) if decision.ruling is :settle_swim_off(order) => order_words(sheet, order)
    :ruled(decision) => details_words(Details.of(decision, sheet.final_lists))
  }
}

pub fn details_words(details: Details) -> Text {
  match details {
    :plain | :reverses(_) => ""
    :retimes(_, retiming) => retiming_words(retiming)
    :relists(change) =>
      [change.from, change.to].map(it => "{isolated(it.swimmer)}, {isolated(it.club)}").join(" → ")
    :declares(number, _) => "Start list {number}"
    :resizes(change) => "{change.from} → {change.to.with_noun("place", "places")}"
  }
}

// What goes under an entry's detail, if it declares the final.
pub fn lines_of(sheet: Sheet, deed: Deed) -> List<Text> {
  number = deed.issues() else return []
  list_lines(sheet, sheet.final_lists[number - 1])
}

// As in "Lane 1: Bea", "Lane 2: Ada", "Lane 3: Cleo", "Lots: Cleo before Bea", "Reserves: Eve,
// Fay".
pub fn list_lines(sheet: Sheet, list: FinalList) -> List<Text> {
  lanes =
    list.lines.filter_map(line => (try line.lane, sheet.mention(line.qualifier.spot))).sorted()
  var lines: List<Text> = lanes.map(((lane, name)) => "Lane {lane}: {name}")

  var draws = Map<Int, List<Text>>()
  for it in seeding.level(list.lines.map(line => copy line.qualifier)) {
    draws.get_or_insert(it.rank, []).push(sheet.mention(it.spot))
  }

  for _, names in draws { lines.push("Lots: {names.join(" before ")}") }

  reserves = list.lines.filter_map(line => {
    tie = if try line.qualifier.reserve is :tied { " (tied)" } else { "" }
    sheet.mention(line.qualifier.spot) + tie
  })

  if not reserves.is_empty() { lines.push("Reserves: {reserves.join(", ")}") }
  lines
}

fn order_words(sheet: Sheet, order: [Spot]) -> Text {
  List.filled_by(order.size, i => "{ordinal(i + 1)} {sheet.mention(order[i])}").join(" · ")
}

fn retiming_words(retiming: Retiming) -> Text {
  Retiming { from, to } = retiming
  if from == to { return "Stays at {times.show_or_none(to)}" }
  "{times.show_or_none(from)} → {times.show_or_none(to)}"
}

// What a ruling does to the entry that it answers.
fn verdict(ruling: Ruling) -> Str {
  match ruling {
    :approve(_) => "Approved"
    :reject(_) => "Rejected"
    else => "Reversed"
  }
}

fn readings_words(readings: Readings) -> Text {
  parts = Device.all.filter_map(device => "{device.title} {times.show(try readings.of(device))}")
  if parts.is_empty() { "No time" } else { parts.join(" · ") }
}
