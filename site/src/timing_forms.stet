// The timing operator's forms.
import browser
import calls
import widgets/dialog { AlertDialog }
import ../../share/pool { Spot }
import ../../share/readings { Device }
import ../../share/times
import ../../src/events { LaneRow }
import ../../src/timing { TypedReadings }
import ./figures { Named }
import ./layout { Field }
import ./reason_field { ReasonField }

// `on.type_ahead` says that something was typed while the lane was being saved, and has been lost.
pub view ReadingsDialog(event_id: Int, lane: LaneRow, on.save: Spot, on.type_ahead, on.close) {
  <AlertDialog aria-label="Readings" on.close={on.close()}>
    <ReadingsForm
      key={lane.spot}
      event_id={event_id}
      lane={lane}
      on.save={on.save(value)}
      on.type_ahead={on.type_ahead()}
      on.close={on.close()}
    />
  </AlertDialog>
}

view ReadingsForm(event_id: Int, lane: LaneRow, on.save: Spot, on.type_ahead, on.close) {
  live decision = calls.deciding_on(lane.swimmer)

  // These stay as they were when the form opened. If another operator gets there first, the server
  // then says so, and what's been typed doesn't vanish.
  var saved = copy lane.readings

  action save(typed: TypedReadings) {
    skip if running

    await Server.timing.enter(event_id, lane.spot, @decision.seen, typed)
    on.save(lane.spot)
  }

  fn notice_typing() {
    if save.running { on.type_ahead() }
  }

  // The form itself wouldn't hear a key once a click has moved the focus, nor a phone's keyboard,
  // which may send only text.
  fn listen_for_typing() {
    window.on_keydown(event => if is_typing(event) { notice_typing() }, capture: true)
    window.on_beforeinput(event => if event.data is not none { notice_typing() }, capture: true)
    window.on_paste(_ => notice_typing(), capture: true)
  }

  <form on.submit={save(form)} on.mount={listen_for_typing()}>
    <hgroup>
      <h2><Named name={lane.swimmer}/></h2>
      <p>"Readings for {lane.spot.words()}"</p>
    </hgroup>
    <div class="time-fields">
      first_blank = Device.all.first_where(device => @saved?.of(device) is none)
      for device in Device.all key device {
        if @saved?.of(device) is some(time) {
          <Field label={device.title} value={times.show(time)} disabled/>
        } else {
          <TimeField label={device.title} name={device.name} autofocus={first_blank == device}/>
        }
      }
    </div>
    if @saved is none { <NoTimeBox/> }
    <p class="muted">"Type 1:02.35, or just 10235. A reading can't be changed once it's saved."</p>
    <footer>
      <button type="button" on.click={on.close()}>"Cancel"</button>
      <button class="primary">"Save readings"</button>
    </footer>
  </form>
}

// A second Enter loses nothing, but a lost Tab would put a watch's time under the touchpad.
fn is_typing(event: KeyboardEvent) -> Bool {
  is_shortcut = event.ctrl_key or event.meta_key
  not is_shortcut and (event.key.char_count() == 1 or event.key is "Tab" | "Backspace" | "Delete")
}

pub view CorrectionDialog(event_id: Int, lane: LaneRow, on.close) {
  <AlertDialog aria-label="Correction" on.close={on.close()}>
    <form
      on.submit={
        await Server.timing.propose(event_id, lane.spot, form)
        on.close()
      }
    >
      <hgroup>
        <h2>"Propose a correction for " <Named name={lane.swimmer}/></h2>
        <p>"Nothing changes unless the referee approves, and the readings stay as they are."</p>
      </hgroup>
      <TimeField label="Corrected time" name="time" autofocus/>
      if lane.readings?.backup() is some(backup) {
        <p class="muted">
          "The watches give " <b class="digits backup">{times.show(backup)}</b> "."
        </p>
      }
      <NoTimeBox/>
      <ReasonField
        suggestions={["Soft touch, so the touchpad fired late", "Typing mistake at the console"]}
        has_focus={false}
      />
      <footer>
        <button type="button" on.click={on.close()}>"Cancel"</button>
        <button class="primary">"Send to the referee"</button>
      </footer>
    </form>
  </AlertDialog>
}

view TimeField(label: Str, ...input) {
  <div>
    <label>{label} <input class="time-field" inputmode="decimal" autocomplete="off" .../></label>
  </div>
}

view NoTimeBox() {
  <label><input type="checkbox" name="is_no_time"/>"No time (didn't start or didn't finish)"</label>
}
