// The small pieces that the board is made of.
import icons { Icon }
import ../../share/direction
import ../../share/pool { Spot }
import ../../share/readings { Device }
import ../../share/times
import ../../src/events { LaneRow }

pub fn swim_address(event_id: Int, spot: Spot) -> Href {
  "/events/{event_id}/heats/{spot.heat}/lanes/{spot.lane}"
}

pub fn list_address(event_id: Int, number: Int) -> Href { "/events/{event_id}/final/{number}" }

// Any name, so that it reads in its own direction and turns nothing around it.
pub view Named(name: Str) { <bdi>{direction.contained(name)}</bdi> }

pub view Swimmer(event_id: Int, lane: LaneRow) {
  <span class="swimmer" class.own={lane.is_own}>
    <a href={swim_address(event_id, lane.spot)}><b><Named name={lane.swimmer}/></b></a>
    if lane.is_own { <span class="tag yours">"yours"</span> }
    if lane.is_corrected { <span class="tag is-pending">"corrected"</span> }
    if lane.has_swum_off { <span class="tag is-swim_off">"swim-off"</span> }
    if lane.is_withdrawn { <span class="tag is-withdrawn">"withdrawn"</span> }
    <small><Named name={lane.club}/></small>
    if lane.entered_as is some(name) { <small>"First entered as " <Named name={name}/></small> }
    if lane.position.reserve is some(reserve) {
      <span class="narrow-only reserve-note">{reserve.title}</span>
    }
  </span>
}

pub view Reading(lane: LaneRow, device: Device) {
  if lane.readings is some(readings) and readings.of(device) is some(time) {
    is_doubtful = device is :pad and readings.is_doubtful()
    <span class="digits reading-{device.name}" class.doubtful={is_doubtful}>
      if is_doubtful {
        <span
          role="img"
          aria-label="Far from the watches"
          title="More than 0.30 s from the watches"
        >
          <Icon name={icons.triangle_alert}/>
        </span>
      }
      {times.show(time)}
    </span>
  } else {
    <span class="digits unlit">"–"</span>
  }
}

pub view DoubtKey(lanes: [LaneRow]) {
  if lanes.any(lane => lane.readings?.is_doubtful() == true) {
    <p class="muted doubt-key">
      <Icon name={icons.triangle_alert}/>
      "This marks a touchpad that's more than 0.30 s from the watches."
    </p>
  }
}

pub view Place(lane: LaneRow) {
  <span class="digits place">
    match lane.position.place {
      some(place) => if lane.is_tied { "={place}" } else { "{place}" }
      none => "{lane.position.short_words()}"
    }
  </span>
}

pub view OfficialTime(lane: LaneRow) {
  match (lane.position.status, lane.position.time) {
    (:disqualified, some(time)) => <s class="digits official struck">{times.show(time)}</s>
    (_, some(time)) => <span class="digits official lit">{times.show(time)}</span>
    (_, none) => <span class="digits official unlit">
      if lane.is_confirmed or lane.is_corrected { "NT" } else { "–" }
    </span>
  }
}

pub view StatusBadge(lane: LaneRow) {
  if lane.position.reserve is some(reserve) {
    <span class="lamp is-reserve">{reserve.title}</span>
  } else if lane.position.status is :in_final {
    <span class="lamp is-in_final" class.provisional={lane.final_lane is none}>
      if lane.final_lane is some(number) { "Final, lane {number}" } else { "Provisional finalist" }
    </span>
  } else {
    <span class="lamp is-{lane.position.status.name}">{lane.position.status.title}</span>
  }
}
