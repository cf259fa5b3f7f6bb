// History entries, as every screen shows them.
import icons { Icon }
import locale
import widgets/relative_time { RelativeTime }
import ../../src/history { Consequences, Crossing, EntryKind, LaneChange, Move, ShownEntry, Signer }
import ./figures { Named, list_address, swim_address }

pub view EntryList(event_id: Int, entries: [ShownEntry]) {
  if entries.is_empty() {
    <p class="empty">"Nothing like this has been recorded yet."</p>
  }
  <ol class="timeline">
    for entry in entries { <EntryCard event_id={event_id} entry={entry}/> }
  </ol>
}

// `children` go under the headline.
pub view EntryCard(event_id: Int, entry: ShownEntry, children: view()) {
  <li class="entry entry-{entry.kind.name}">
    <span class="entry-mark"><KindIcon kind={entry.kind}/></span>
    <div class="entry-body">
      <h3>{entry.headline} <span class="entry-number">" #{entry.number}"</span></h3>
      children()
      if not entry.detail.is_empty() { <p class="entry-detail">{entry.detail}</p> }
      <ListLines lines={entry.lines}/>
      if entry.reason is some(reason) { <p class="reason">{reason}</p> }
      if entry.kind is :proposal {
        <p class="ripple">"A proposal alone doesn't change the final."</p>
      } else if entry.issues is some(number) {
        <LaneChanges changes={entry.consequences.lane_changes}/>
        <a href={list_address(event_id, number)}>"Open start list {number}"</a>
      } else {
        <ConsequenceList event_id={event_id} consequences={entry.consequences}/>
      }
      if entry.consequences.supersedes is some(number) {
        <p class="supersedes">
          "This superseded " <a href={list_address(event_id, number)}>"start list {number}"</a> "."
        </p>
      }
      if entry.answer is some(answer) { <span class="badge answer">{answer}</span> }
      <Signed signer={entry.signer}/>
    </div>
  </li>
}

pub view ListLines(lines: List<Text>) {
  if not lines.is_empty() {
    <div class="list-lines">
      for i, line in lines key i { <p>{line}</p> }
    </div>
  }
}

view KindIcon(kind: EntryKind) {
  match kind {
    :readings => <Icon name={icons.timer}/>
    :heat => <Icon name={icons.flag}/>
    :disqualification => <Icon name={icons.ban}/>
    :reinstatement => <Icon name={icons.rotate_ccw}/>
    :proposal => <Icon name={icons.pencil}/>
    :correction => <Icon name={icons.check}/>
    :rejection => <Icon name={icons.x}/>
    :swim_off => <Icon name={icons.equal}/>
    :reversal => <Icon name={icons.undo_2}/>
    :relisting => <Icon name={icons.user_pen}/>
    :withdrawal => <Icon name={icons.user_minus}/>
    :declaration => <Icon name={icons.clipboard_list}/>
    :resizing => <Icon name={icons.list_ordered}/>
  }
}

// With an `event_id`, each name is a link to that swimmer's story, and a long list is folded.
pub view ConsequenceList(consequences: Consequences, event_id: Int? = none) {
  Consequences { moves, others_moved, new_size, .. } = consequences

  if not moves.is_empty() {
    if event_id is not none and moves.size > 4 {
      <details class="many-moves">
        <summary>{tally(moves)}</summary>
        <MoveList moves={moves} event_id={event_id}/>
      </details>
    } else {
      <MoveList moves={moves} event_id={event_id}/>
    }
  }
  if moves.all(move => move.crossing is none) {
    <p class="ripple">
      if new_size is none {
        "No change to the final."
      } else {
        "Nobody moves into or out of the final."
      }
    </p>
  }
  if others_moved > 0 {
    <p class="ripple">
      "{others_moved.with_noun("other swimmer", "other swimmers")} changed place."
    </p>
  }
}

table crossing_words(crossing: Crossing) -> Str {
  :into_final    => "into the final"
  :into_swim_off => "into a swim-off"
  :out_of_final  => "out of the final"
}

// What a move does apart from changing a place, as in "out of the final, first reserve".
pub fn news(move: Move) -> Text {
  Move { before, after, crossing, .. } = move
  var parts = List<Text>()
  if crossing is some(it) { parts.push(crossing_words(it)) }
  if after.status is :withdrawn and before.status is not :withdrawn { parts.push("withdrawn") }
  if after.reserve != before.reserve {
    if after.reserve is some(reserve) {
      parts.push(reserve.title.lower_ascii())
    } else if crossing is none {
      parts.push("no longer a reserve")
    }
  }

  parts.join(", ")
}

// As in "4 into the final, 3 out of the final".
fn tally(moves: [Move]) -> Text {
  var parts = Crossing.all.filter_map(crossing => {
    count = moves.count(move => move.crossing == crossing)
    if count == 0 { none } else { "{count} {crossing_words(crossing)}" }
  })

  reserves = moves.count(move => move.before.reserve != move.after.reserve)
  if reserves > 0 {
    parts.push(reserves.with_noun("change of reserve", "changes of reserve"))
  }

  parts.join(", ")
}

view MoveList(moves: List<Move>, event_id: Int?) {
  <ul class="moves">
    for move in moves { <MoveLine move={move} event_id={event_id}/> }
  </ul>
}

view MoveLine(move: Move, event_id: Int?) {
  <li class="move move-{move.crossing?.name else "place"}">
    match move.crossing {
      some(:into_final) => <Icon name={icons.arrow_up}/>
      some(:out_of_final) => <Icon name={icons.arrow_down}/>
      some(:into_swim_off) => <Icon name={icons.equal}/>
      none => <Icon name={icons.arrow_right}/>
    }
    <span>
      if event_id is some(id) {
        <a href={swim_address(id, move.spot)}><b><Named name={move.swimmer}/></b></a>
      } else {
        <b><Named name={move.swimmer}/></b>
      }
      if not news(move).is_empty() { " " <em>{news(move)}</em> }
      " "
      <small>"({move.before.words_to(move.after)})"</small>
    </span>
  </li>
}

pub view LaneChanges(changes: List<LaneChange>) {
  if not changes.is_empty() {
    <ul class="moves">
      for change in changes {
        <li class="move lane-change">
          <Icon name={icons.arrow_right}/>
          <span><b><Named name={change.swimmer}/></b> " {lane_words(change)}"</span>
        </li>
      }
    </ul>
  }
}

pub fn lane_words(change: LaneChange) -> Text {
  match (change.from, change.to) {
    (some(from), some(to)) => if from == to {
      "stays in lane {to}"
    } else {
      "from lane {from} to {to}"
    }
    (none, some(to)) => "into lane {to}"
    (some(from), none) => "out of lane {from}"
    (none, none) => "is listed as a reserve"
  }
}

pub view Signed(signer: Signer) {
  <p class="signed">
    <span class="signer"><Named name={signer.name}/> ", {signer.role.title.lower_ascii()}"</span>
    <span>{locale.date_time(signer.at)}</span>
    <RelativeTime at={signer.at} is_past={true}/>
  </p>
}
