// Lists that the referee drags into order: a swim-off's finish, and the lots of level finalists.
import extra/sortable { Sortable }
import ../../share/pool { Spot }
import ../../share/position { ordinal }
import ../../src/rulings { Contender }
import ./figures { Named }

pub view Ordering(
  label: Str,
  order: List<Spot>,
  contenders: List<Contender>,
  on.change: List<Spot>,
) {
  live rows = order.filter_map(spot => contenders.first_where(it => it.spot == spot))

  fn reorder(move: sortable.Move<Spot>) {
    var moved = copy order
    move.apply(edit moved, spot => spot)
    on.change(moved)
  }

  <Sortable
    class="finish-order"
    items={@rows}
    id={contender => contender.spot}
    name={contender => contender.swimmer}
    label={label}
    on.move={reorder(value)}
  >
    view row(contender) {
      <span class="digits lit">{ordinal((order.find(contender.spot) else 0) + 1)}</span>
      <b><Named name={contender.swimmer}/></b>
    }
  </Sortable>
}

// No order counts as drawn until the referee has dragged someone or accepted the one that's shown.
pub view Lots(draw: List<Spot>, level: List<List<Contender>>, on.change: List<Spot>) {
  live orders =
    level.map(group => group.map(it => it.spot).sorted_by(spot => draw.find(spot) else 0))

  fn reorder(group: Int, order: List<Spot>) {
    var all = copy @orders
    all[group] = order
    on.change(all.flat_map(it => copy it))
  }

  if not level.is_empty() {
    <p class="muted">
      "These finalists are level. Drag them into the order that the lots fell in, which decides only lanes."
    </p>
    for i, order in @orders key i {
      <Ordering
        label="Order of the draw"
        order={order}
        contenders={level.get(i) else []}
        on.change={reorder(i, value)}
      />
    }
    shown = @orders.flat_map(it => copy it)
    if draw != shown {
      <button type="button" on.click={on.change(shown)}>"They were drawn in this order"</button>
    }
  }
}
