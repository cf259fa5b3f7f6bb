// Every swim of a meet, for finding the one that a coach is asking about.
import extra/data_table
import ../../src/meets { MeetSwim }
import ./figures { Named, OfficialTime, Place, StatusBadge, Swimmer }

fn finder_columns() -> List<data_table.Column> {
  [
    data_table.column("lane.swimmer", "Swimmer", cell_class: "wrap", also_shows: [
      "lane.club", "lane.entered_as", "event",
    ]),
    data_table.column("event", "Event"),
    data_table.column("lane.position.place", "Place", searchable: false),
    data_table.column("lane.position.time", "Time", searchable: false),
    data_table.column("status", "Final", has_data: false),
  ]
}

pub view SwimmerFinder(swims: List<MeetSwim>) {
  var wants_own = true
  var query = data_table.Query { page_size: 10 }
  live has_own = swims.any(swim => swim.lane.is_own)
  live rows = swims.filter(swim => swim.lane.is_own or not (@has_own and @wants_own))
  live table = data_table.table(
    @rows,
    swim => "{swim.event_id} {swim.lane.spot.words()}",
    finder_columns(),
    @query,
    default_sort: "lane.swimmer",
    on.query: @query = value,
  )

  <section class="board finder">
    <header>
      <data_table.Search table={@table} label="Find a swimmer"/>
      if @has_own {
        <label>
          <input type="checkbox" role="switch" checked={edit @wants_own}/>"Only my club"
        </label>
      }
    </header>
    <data_table.Table table={@table} label="Swimmers" cards={false}>
      view cell(swim, field) {
        match field {
          "lane.swimmer" => {
            <Swimmer event_id={swim.event_id} lane={swim.lane}/>
            <small class="narrow-only"><Named name={swim.event}/></small>
          }
          "event" => <span class="muted"><Named name={swim.event}/></span>
          "lane.position.place" => <span class="is-{swim.lane.position.status.name}">
            <Place lane={swim.lane}/>
          </span>
          "lane.position.time" => <OfficialTime lane={swim.lane}/>
          else => <StatusBadge lane={swim.lane}/>
        }
      }
    </data_table.Table>
    <footer><data_table.Footer table={@table}/></footer>
  </section>
}
