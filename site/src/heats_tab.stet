// Each heat's lanes with their readings, where the operators work.
import calls
import icons { Icon }
import extra/data_table
import widgets/dialog
import ../../share/direction { isolated }
import ../../share/pool { Heat, Spot }
import ../../share/readings { Device }
import ../../src/events { Board, LaneRow }
import ../../src/setup
import ./figures { DoubtKey, OfficialTime, Reading, Swimmer }
import ./ruling_request { RulingButton }
import ./setup_forms { AddSwimmersDialog, EditEventDialog }
import ./timing_forms { ReadingsDialog }

// `stopped` means that something was typed while that lane was being saved. The operator is then
// ahead of the form, so any lane that it went on to would get another's time.
type Entering = idle | lane(Spot) | stopped(Spot)

pub view HeatsTab(board: Board) {
  live heats = Set.of(board.lanes.map(lane => lane.spot.heat)).into_list()
  var entering = Entering.idle

  // An operator goes down the heat without touching the mouse.
  fn go_to_next_lane(after: Spot) {
    next = board.lanes.first_where(lane => {
      lane.spot.heat == after.heat and lane.spot.lane > after.lane and lane.readings is none
    })

    @entering = if next is some(lane) { :lane(lane.spot) } else { :idle }
  }

  if board.lanes.is_empty() { <p class="empty">"Nobody is on the start list."</p> }
  for heat in @heats key heat {
    if @entering is :stopped(spot) and spot.heat == heat { <UnsavedTyping spot={spot}/> }
    <HeatCard board={board} heat={heat} on.enter={@entering = :lane(value)}/>
  }
  if board.allowed.has(:set_up) { <SetupButtons board={board}/> }
  if board.lanes.first_where(lane => @entering == :lane(lane.spot)) is some(lane) {
    <ReadingsDialog
      event_id={board.event.id}
      lane={lane}
      on.save={go_to_next_lane(value)}
      on.type_ahead={@entering = :stopped(lane.spot)}
      on.close={@entering = :idle}
    />
  }
}

// This keeps the keyboard until Escape, since the operator may not have looked up yet. Otherwise a
// slip's Tab and Enter would open some lane's form for the next slip.
view UnsavedTyping(spot: Spot) {
  var keeps_keyboard = true

  <div
    class="notice problem unsaved-typing"
    role="alert"
    tabindex="-1"
    autofocus
    on.keydown={
      if event.key == "Escape" { @keeps_keyboard = false }
      if event.key == "Tab" and @keeps_keyboard { event.prevent_default() }
    }
  >
    <b>"Some typing wasn't saved"</b>
    <p>
      "You typed while {spot.words()} was still being saved, so nothing after that was taken. "
      "Check the lanes below against your slips, and click one to go on. To use the keyboard, "
      "press Escape and then Tab."
    </p>
  </div>
}

view SetupButtons(board: Board) {
  var is_adding = false
  var is_editing = false

  <div class="row">
    <button on.click={@is_adding = true}><Icon name={icons.plus}/>"Add swimmers"</button>
    if board.latest_entry == 0 {
      <button on.click={@is_editing = true}>"Edit the event"</button>
    }
  </div>
  if @is_adding {
    <AddSwimmersDialog event_id={board.event.id} on.close={@is_adding = false}/>
  }
  if @is_editing {
    <EditEventDialog event={board.event} on.close={@is_editing = false}/>
  }
}

fn heat_columns() -> List<data_table.Column> {
  var columns: List<data_table.Column> = [
    data_table.column("lane", "Lane", width: 64, has_data: false),
    data_table.column("swimmer", "Swimmer", sortable: false, cell_class: "wrap"),
  ]
  for device in Device.all {
    columns.push(
      data_table.column(device.name, device.title, width: 116, numeric: true, has_data: false)
    )
  }

  columns.push(
    data_table.column("official", "Official", width: 124, numeric: true, has_data: false)
  )
  columns.push(data_table.actions_column("Actions", width: 150))
  columns
}

view HeatCard(board: Board, heat: Heat, on.enter: Spot) {
  live lanes = board.lanes.filter(lane => lane.spot.heat == heat)
  live table = data_table.table(@lanes, lane => lane.spot.words(), heat_columns())

  <section class="board heat" data-heat={heat}>
    <header><h2>"Heat {heat}"</h2><HeatStatus board={board} heat={heat} lanes={@lanes}/></header>
    <data_table.Table table={@table} label="Heat {heat}" cards={false}>
      view cell(lane, field) {
        match field {
          "lane" => <span class="lane-number">{lane.spot.lane}</span>
          "swimmer" => <Swimmer event_id={board.event.id} lane={lane}/>
          "official" => <OfficialTime lane={lane}/>
          "actions" => <LaneButtons board={board} lane={lane} on.enter={on.enter(lane.spot)}/>
          else => if Device.from_name(field) is some(device) {
            <small class="narrow-only">{device.title}</small>
            <Reading lane={lane} device={device}/>
          }
        }
      }
    </data_table.Table>
    <DoubtKey lanes={@lanes}/>
  </section>
}

view HeatStatus(board: Board, heat: Heat, lanes: List<LaneRow>) {
  entered = lanes.count(lane => lane.readings is not none)

  if lanes.all(lane => lane.is_confirmed) {
    <span class="lamp is-in_final">"Official"</span>
  } else if entered < lanes.size {
    <span class="lamp is-waiting">"{entered} of {lanes.size} lanes entered"</span>
  } else {
    <span class="lamp is-pending">"Waiting for the referee"</span>
    if board.allowed.has(:rule) {
      <RulingButton
        class="primary small end"
        event_id={board.event.id}
        ruling={:confirm_heat(heat)}
        seen={board.latest_entry}
      >
        "Confirm heat {heat}"
      </RulingButton>
    }
  }
}

view LaneButtons(board: Board, lane: LaneRow, on.enter) {
  live decision = calls.deciding_on(lane.swimmer)
  live has_blanks = Device.all.any(device => lane.readings?.of(device) is none)

  if board.allowed.has(:keep_time) and @has_blanks {
    <button
      class="small"
      class.ghost={lane.readings is not none}
      aria-label="Enter readings for {lane.swimmer}"
      on.click={on.enter()}
    >
      if lane.readings is none { "Enter" } else { "Fill in" }
    </button>
  }
  if board.allowed.has(:set_up) and lane.readings is none {
    <button
      class="ghost icon small"
      aria-label="Remove {lane.swimmer}"
      on.click={
        question = "Take {isolated(lane.swimmer)} off the start list?"
        if await dialog.confirm(question, accept: "Remove", is_destructive: true) {
          await Server.setup.remove_swimmer(board.event.id, lane.spot, @decision.seen)
        }
      }
    >
      <Icon name={icons.x}/>
    </button>
  }
}
