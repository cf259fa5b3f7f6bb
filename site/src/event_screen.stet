// An event's board.
import icons { Icon }
import widgets/tabs
import ../../share/direction { isolated }
import ../../share/times
import ../../src/events { Board }
import ./figures { Named }
import ./final_notice { FinalNotice }
import ./heats_tab { HeatsTab }
import ./history_tab { HistoryTab }
import ./layout { Shell }
import ./proposal_card { ProposalCard }
import ./ruling_request { RulingButton }
import ./setup_forms { EditEventDialog }
import ./standings_tab { StandingsTab }
import ./swim_off { ReserveTieFlag, SwimOffFlag }

table Tab   | title: Str {
  standings | "Standings"
  heats     | "Heats"
  history   | "History"
}

view EventScreen(id: Int, edit tab: Tab = :standings) at "/events/{id}" in Shell {
  live board = await Server.events.board(id)
  live event = @board.event

  <title>{isolated(@event.name)}</title>
  <main class="flow">
    <header>
      <hgroup>
        <p class="crumbs"><a href="/meets/{@event.meet_id}"><Named name={@event.meet_name}/></a></p>
        <h1><Named name={@event.name}/></h1>
      </hgroup>
      <Totals board={@board}/>
    </header>
    <FinalNotice event_id={id} declared={@board.declared}>
      if @board.allowed.has(:rule) { <ResizeButton board={@board}/> }
      <DeclareButton board={@board}/>
    </FinalNotice>
    <OpenProposals board={@board}/>
    <SwimOffFlag board={@board}/>
    <ReserveTieFlag board={@board}/>
    if @tab is not :heats and @board.progress.heats_to_confirm > 0 {
      <HeatsWaiting count={@board.progress.heats_to_confirm} on.open={@tab = :heats}/>
    }
    <tabs.Tabs
      id="board"
      aria-label="Board"
      items={Tab.all}
      selected={@tab}
      on.select={@tab = value}
    >
      view label(choice) { {choice.title} }
    </tabs.Tabs>
    <tabs.Panel id="board" class="stack">
      match @tab {
        :standings => <StandingsTab board={@board}/>
        :heats => <HeatsTab board={@board}/>
        :history => <HistoryTab board={@board}/>
      }
    </tabs.Panel>
  </main>
}

view Totals(board: Board) {
  <dl class="stats totals">
    <div>
      <dt>"Heats official"</dt>
      <dd>"{board.progress.official_heats} of {board.progress.heats}"</dd>
    </div>
    <div><dt>"Places in the final"</dt><dd>{board.event.final_size}</dd></div>
    <div>
      <dt>"Time to qualify"</dt>
      <dd class="digits lit">
        if board.cut is some(cut) { {times.show(cut)} } else { "–" }
      </dd>
    </div>
  </dl>
}

// Until the first reading this is just set-up. After that it can move swimmers, so it's a ruling.
view ResizeButton(board: Board) {
  var is_editing = false

  (event, label) = (board.event, "Change the number of places")

  if board.latest_entry == 0 {
    <button on.click={@is_editing = true}>{label}</button>
  } else {
    <RulingButton event_id={event.id} ruling={:resize(event.final_size)} seen={board.latest_entry}>
      {label}
    </RulingButton>
  }
  if @is_editing {
    <EditEventDialog event={event} on.close={@is_editing = false}/>
  }
}

// If anything but a heat is in the way, the dialog says what.
view DeclareButton(board: Board) {
  are_heats_over = board.latest_entry > 0 and board.lanes.all(lane => lane.is_confirmed)

  if board.allowed.has(:rule) and are_heats_over and not board.declared.is_current {
    <RulingButton event_id={board.event.id} ruling={:declare([])} seen={board.latest_entry}>
      "Declare the final"
    </RulingButton>
  }
}

view OpenProposals(board: Board) {
  for lane in board.lanes {
    entry = board.history.first_where(it => lane.proposal == it.number) else continue
    <ProposalCard
      event_id={board.event.id}
      lane={lane}
      entry={entry}
      may_rule={board.allowed.has(:rule)}
      seen={board.latest_entry}
    />
  }
}

view HeatsWaiting(count: Int, on.open) {
  <div class="notice call heats-waiting">
    <Icon name={icons.flag}/>
    <div>
      <p>"{count.with_noun("heat is", "heats are")} timed, and waiting for the referee."</p>
    </div>
    <button on.click={on.open()}>"See the readings"</button>
  </div>
}
