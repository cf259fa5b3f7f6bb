// A final's start list, as it was issued, for the screen and for one sheet of paper.
import icons { Icon }
import locale
import extra/data_table
import ../../share/direction { isolated }
import ../../share/times
import ../../src/finals { Entrant, FinalLane, ListedReserve, ShownList }
import ./figures { Named, list_address }
import ./layout { Shell }

view FinalListScreen(id: Int, number: Int) at "/events/{id}/final/{number}" in Shell {
  live list = await Server.finals.start_list(id, number)
  live event = @list.event
  live mark = if @list.superseded is none { "" } else { " (superseded)" }

  <title>"Start list {number}{@mark}, {isolated(@event.name)}"</title>
  <main class="flow final-list">
    <header>
      <hgroup>
        <p class="crumbs"><a href="/meets/{@event.meet_id}"><Named name={@event.meet_name}/></a></p>
        <h1><a href="/events/{id}"><Named name={@event.name}/></a></h1>
        <p class="list-number">"Final, start list {number}{@mark}"</p>
      </hgroup>
      <button class="screen-only" on.click={Window.print()}>
        <Icon name={icons.printer}/>"Print"
      </button>
    </header>
    <Superseded list={@list} number={number}/>
    <Lanes lanes={@list.lanes}/>
    <Reserves reserves={@list.reserves}/>
    <p class="issued">
      "Signed by " <Named name={@list.signer.name}/>
      ", {@list.signer.role.title.lower_ascii()}, "
      {locale.date_time(@list.signer.at)}
    </p>
  </main>
}

view Superseded(list: ShownList, number: Int) {
  if list.superseded is some(ruling) {
    <div class="notice problem superseded" role="alert">
      <p>
        <b>"Superseded. Don't swim from this list."</b>
        " Entry #{ruling.entry} put it out of date, {locale.date_time(ruling.at)}."
      </p>
      if list.newest > number {
        <a href={list_address(list.event.id, list.newest)}>
          "The newest is start list {list.newest}"
        </a>
      }
    </div>
  }
}

fn lane_columns() -> List<data_table.Column> {
  [
    data_table.column("number", "Lane", width: 72, has_data: false),
    data_table.column("swimmer", "Swimmer", cell_class: "wrap", has_data: false),
    data_table.column("club", "Club", cell_class: "wrap", has_data: false),
    data_table.column("time", "Time", numeric: true, has_data: false),
  ]
}

view Lanes(lanes: List<FinalLane>) {
  live table = data_table.table(lanes, it => "{it.lane}", lane_columns())

  <section class="board lanes" style.--letters={letters(lanes.filter_map(it => copy it.finalist))}>
    <data_table.Table table={@table} label="Lanes" cards={false}>
      view cell(lane, field) {
        match (field, lane.finalist) {
          ("number", _) => <span class="lane-number">{lane.lane}</span>
          ("swimmer", some(it)) => <b><Named name={it.swimmer}/></b>
          ("swimmer", none) => <span class="muted">"Empty"</span>
          ("club", some(it)) => <Named name={it.club}/>
          (_, some(it)) => <span class="digits official lit">{times.show(it.time)}</span>
          (_, none) => {}
        }
      }
    </data_table.Table>
  </section>
}

// Names can be long, and any number can be tied for reserve, so on paper more text is set smaller.
fn letters(entrants: [Entrant]) -> Int {
  entrants.sum(it => it.swimmer.char_count() + it.club.char_count() + 30)
}

view Reserves(reserves: List<ListedReserve>) {
  <h2 class="eyebrow">"Reserves"</h2>
  if reserves.is_empty() { <p class="muted">"There are no reserves."</p> }
  <ul
    class="reserves"
    class.crowded={reserves.size > 4}
    style.--letters={letters(reserves.map(it => copy it.entrant))}
  >
    for i, it in reserves key i {
      <li>
        "{it.reserve.title}: " <b><Named name={it.entrant.swimmer}/></b>
        ", " <Named name={it.entrant.club}/> ", {times.show(it.entrant.time)}"
      </li>
    }
  </ul>
}
