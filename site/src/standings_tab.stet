// The standings, with a line under the last place in the final.
import extra/data_table
import ../../share/times
import ../../src/events { Board, LaneRow }
import ./entry_card { EntryList }
import ./figures { OfficialTime, Place, StatusBadge, Swimmer }

pub view StandingsTab(board: Board) {
  live rulings = board.history.filter(entry => entry.kind is not :readings)

  <div class="with-aside">
    <Standings board={board}/>
    <aside class="stack">
      <h2 class="eyebrow">"Latest changes"</h2>
      <EntryList event_id={board.event.id} entries={@rulings[..min(@rulings.size, 4)]}/>
    </aside>
  </div>
}

// One page, with room for a full start list.
const whole_field = data_table.Query { page_size: 300 }

fn standings_columns() -> List<data_table.Column> {
  [
    data_table.column("place", "Place", has_data: false),
    data_table.column("swimmer", "Swimmer", sortable: false, cell_class: "wrap"),
    data_table.column("heat", "Heat / lane", has_data: false),
    data_table.column("time", "Time", numeric: true, has_data: false),
    data_table.column("gap", "To the cut", numeric: true, has_data: false),
    data_table.column("status", "Final", has_data: false),
  ]
}

view Standings(board: Board) {
  live ranked = board.lanes.sorted_by(lane => lane.position.order())
  live last_in = @ranked.last_where(lane => lane.position.status is :in_final | :swim_off)
  live table =
    data_table.table(@ranked, lane => lane.spot.words(), standings_columns(), whole_field)

  <section class="board standings">
    <data_table.Table
      table={@table}
      label="Standings"
      empty="Nobody is on the start list."
      cards={false}
    >
      view row(index, row) {
        <data_table.TableRow
          table={@table}
          index={index}
          row={row}
          class="is-{row.record.position.status.name}"
          class.above-cut={board.cut is not none and row.record.spot == @last_in?.spot}
        >
          view cell(lane, field) {
            <StandingsCell board={board} lane={lane} field={field}/>
          }
        </data_table.TableRow>
      }
    </data_table.Table>
  </section>
}

view StandingsCell(board: Board, lane: LaneRow, field: Str) {
  match field {
    "place" => <Place lane={lane}/>
    "swimmer" => <Swimmer event_id={board.event.id} lane={lane}/>
    "heat" => <span class="digits muted">"{lane.spot.heat} / {lane.spot.lane}"</span>
    "time" => <OfficialTime lane={lane}/>
    "gap" => if lane.position.place is not none
        and lane.position.time is some(time)
        and board.cut is some(cut) {
      <span class="digits muted gap">{times.gap(time, cut)}</span>
    }
    else => <StatusBadge lane={lane}/>
  }
}
