// The small pieces that the board is made of.
import icons { Icon }
import ../../share/readings { Device }
import ../../share/times
import ../../src/events { LaneRow }

pub view Swimmer(lane: LaneRow) {
  <span class="swimmer"><b>{lane.swimmer}</b> <small>{lane.club}</small></span>
}

pub view Reading(lane: LaneRow, device: Device) {
  if lane.readings is some(readings) and readings.of(device) is some(time) {
    is_doubtful = device is :pad and readings.is_doubtful()
    <span class="digits reading-{device.name}" class.doubtful={is_doubtful}>
      if is_doubtful {
        <span
          role="img"
          aria-label="Far from the watches"
          title="More than 0.30 s from the watches"
        >
          <Icon name={icons.triangle_alert}/>
        </span>
      }
      {times.show(time)}
    </span>
  } else {
    <span class="digits unlit">"–"</span>
  }
}
