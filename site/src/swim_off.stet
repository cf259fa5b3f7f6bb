// The flags for a tie at the last place in the final or for reserve, and the lists that put level
// swimmers in order.
import icons { Icon }
import locale
import extra/sortable { Sortable }
import ../../share/direction { isolated }
import ../../share/pool { Spot }
import ../../share/position { ordinal }
import ../../share/times
import ../../src/events { Board, LaneRow }
import ../../src/rulings { Contender }
import ./figures { Named }
import ./ruling_dialog { RulingButton }

pub view SwimOffFlag(board: Board) {
  live tied = board.lanes.filter(lane => lane.position.status is :swim_off)
  live places_left =
    board.event.final_size - board.lanes.count(lane => lane.position.status is :in_final)

  if @tied.first() is some(first) {
    <div class="notice call swim-off">
      <Icon name={icons.equal}/>
      <div>
        <p><b>"Swim-off needed"</b></p>
        <p>
          "{locale.list(@tied.map(lane => isolated(lane.swimmer)))} are tied at "
          "{times.show_or_none(first.position.time)}, with "
          "{@places_left.with_noun("place", "places")} left in the final."
        </p>
      </div>
      if board.progress.official_heats < board.progress.heats {
        <span class="muted">"The remaining heats may still settle it."</span>
      } else {
        <SwimOffButton board={board} tied={@tied}/>
      }
    </div>
  }
}

// The final can be declared over this tie, so it's only shown once it could be swum off.
pub view ReserveTieFlag(board: Board) {
  live tied = board.lanes.filter(lane => lane.position.reserve == :tied)
  live is_next =
    board.lanes.all(lane => lane.is_confirmed and lane.position.status is not :swim_off)

  if @is_next and @tied.first() is some(first) {
    <div class="notice call reserve-tie">
      <Icon name={icons.equal}/>
      <div>
        <p>
          "{locale.list(@tied.map(lane => isolated(lane.swimmer)))} are tied for reserve at "
          "{times.show_or_none(first.position.time)}, and may swim off."
        </p>
      </div>
      <SwimOffButton board={board} tied={@tied}/>
    </div>
  }
}

view SwimOffButton(board: Board, tied: List<LaneRow>) {
  if board.allowed.has(:rule) {
    <RulingButton
      event_id={board.event.id}
      ruling={:settle_swim_off(tied.map(lane => lane.spot))}
      seen={board.latest_entry}
    >
      "Record the swim-off"
    </RulingButton>
  }
}

// No order counts as drawn until the referee has dragged someone or accepted the one that's shown.
pub view Lots(draw: List<Spot>, level: List<List<Contender>>, on.change: List<Spot>) {
  live orders =
    level.map(group => group.map(it => it.spot).sorted_by(spot => draw.find(spot) else 0))

  fn reorder(group: Int, order: List<Spot>) {
    var all = copy @orders
    all[group] = order
    on.change(all.flat_map(it => copy it))
  }

  if not level.is_empty() {
    <p class="muted">
      "These finalists are level. Drag them into the order that the lots fell in, which decides only lanes."
    </p>
    for i, order in @orders key i {
      <Ordering
        label="Order of the draw"
        order={order}
        contenders={level.get(i) else []}
        on.change={reorder(i, value)}
      />
    }
    shown = @orders.flat_map(it => copy it)
    if draw != shown {
      <button type="button" on.click={on.change(shown)}>"They were drawn in this order"</button>
    }
  }
}

pub view Ordering(
  label: Str,
  order: List<Spot>,
  contenders: List<Contender>,
  on.change: List<Spot>,
) {
  live rows = order.filter_map(spot => contenders.first_where(it => it.spot == spot))

  fn reorder(move: sortable.Move<Spot>) {
    var moved = copy order
    move.apply(edit moved, spot => spot)
    on.change(moved)
  }

  <Sortable
    class="finish-order"
    items={@rows}
    id={contender => contender.spot}
    name={contender => contender.swimmer}
    label={label}
    on.move={reorder(value)}
  >
    view row(contender) {
      <span class="digits lit">{ordinal((order.find(contender.spot) else 0) + 1)}</span>
      <b><Named name={contender.swimmer}/></b>
    }
  </Sortable>
}
