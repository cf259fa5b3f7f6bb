// The flags for a tie at the last place in the final, or for reserve.
import icons { Icon }
import locale
import ../../share/direction { isolated }
import ../../share/times
import ../../src/events { Board, LaneRow }
import ./ruling_request { RulingButton }

pub view SwimOffFlag(board: Board) {
  live tied = board.lanes.filter(lane => lane.position.status is :swim_off)
  live places_left =
    board.event.final_size - board.lanes.count(lane => lane.position.status is :in_final)

  if @tied.first() is some(first) {
    <div class="notice call swim-off">
      <Icon name={icons.equal}/>
      <div>
        <p><b>"Swim-off needed"</b></p>
        <p>
          "{locale.list(@tied.map(lane => isolated(lane.swimmer)))} are tied at "
          "{times.show_or_none(first.position.time)}, with "
          "{@places_left.with_noun("place", "places")} left in the final."
        </p>
      </div>
      if board.progress.official_heats < board.progress.heats {
        <span class="muted">"The remaining heats may still settle it."</span>
      } else {
        <SwimOffButton board={board} tied={@tied}/>
      }
    </div>
  }
}

// The final can be declared over this tie, so it's only shown once it could be swum off.
pub view ReserveTieFlag(board: Board) {
  live tied = board.lanes.filter(lane => lane.position.reserve == :tied)
  live is_next =
    board.lanes.all(lane => lane.is_confirmed and lane.position.status is not :swim_off)

  if @is_next and @tied.first() is some(first) {
    <div class="notice call reserve-tie">
      <Icon name={icons.equal}/>
      <div>
        <p>
          "{locale.list(@tied.map(lane => isolated(lane.swimmer)))} are tied for reserve at "
          "{times.show_or_none(first.position.time)}, and may swim off."
        </p>
      </div>
      <SwimOffButton board={board} tied={@tied}/>
    </div>
  }
}

view SwimOffButton(board: Board, tied: List<LaneRow>) {
  if board.allowed.has(:rule) {
    <RulingButton
      event_id={board.event.id}
      ruling={:settle_swim_off(tied.map(lane => lane.spot))}
      seen={board.latest_entry}
    >
      "Record the swim-off"
    </RulingButton>
  }
}
