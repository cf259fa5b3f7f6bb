// What every ruling's form has: what signing would do, the reason, and the button that signs.
import calls
import icons { Icon }
import locale
import widgets/toasts
import ../../share/ruling { Ruling }
import ../../src/rulings { Preview }
import ./entry_card { ConsequenceList, LaneChanges, ListLines }
import ./reason_field { ReasonField }
import ./ruling_request { Request }

// `ruling` is the request's, as the form's own `fields` now have it. Those get the latest preview,
// once there is one. `mistake` says why they can't be signed, and `on.catch_up` comes when the
// referee has read what they missed.
pub view SigningForm(
  request: Request,
  ruling: Ruling,
  fields: view(Preview?),
  on.catch_up: Preview,
  mistake: Text? = none,
  focuses_reason: Bool = true,
) {
  var seen = request.seen
  live preview = Server.rulings.preview(request.event_id, ruling, @seen)
  live on_screen = calls.keep_previous(@preview)
  live can_sign = mistake is none
    and @preview is some(shown)
    and shown.missed.is_empty()
    and shown.problem is none

  fn catch_up(shown: Preview) {
    @seen = shown.latest_entry
    on.catch_up(shown)
  }

  <form
    on.submit={
      // allow(unchecked-edit): the reason replaces nothing, and the server checks `seen`.
      await Server.rulings.sign(request.event_id, ruling, @seen, form)
      toasts.show("Signed and entered in the history.", kind: :success)
      ruling_request.close()
    }
  >
    if @on_screen.value is some(shown) { <h2>{shown.question}</h2> }
    fields(@on_screen.value)
    if mistake is some(problem) {
      <p class="notice problem">{problem}</p>
    } else if @on_screen.value is some(shown) {
      <Forecast preview={shown} ruling={ruling} on.catch_up={catch_up(shown)}/>
    } else {
      <p class="skeleton">"Working out what this would do…"</p>
    }
    <ReasonField suggestions={usual_reasons(request.ruling)} has_focus={focuses_reason}/>
    <footer>
      <button type="button" on.click={ruling_request.close()}>"Cancel"</button>
      <button class="primary" disabled={not @can_sign}><Icon name={icons.signature}/>"Sign"</button>
    </footer>
  </form>
}

view Forecast(preview: Preview, ruling: Ruling, on.catch_up) {
  if not preview.missed.is_empty() {
    <div class="notice missed" role="alert">
      <b>"This happened after your screen was drawn"</b>
      <ul>
        for i, entry in preview.missed key i {
          <li>{entry.summary} <ListLines lines={entry.lines}/></li>
        }
      </ul>
      <button type="button" class="small" on.click={on.catch_up()}>"I've read this"</button>
    </div>
  }
  if not preview.doubtful.is_empty() {
    <p class="notice caution">
      "The touchpad is more than 0.30 s from the watches for {locale.list(preview.doubtful)}. Signing gives them a place by the touchpad's time."
    </p>
  }
  if preview.consequences.supersedes is some(number) {
    <p class="notice caution supersedes">
      "Signing supersedes start list {number}, even if this is undone later. The final is then provisional until it's declared again."
    </p>
  }
  if preview.problem is some(problem) {
    <p class="notice problem">{problem}</p>
  } else {
    <div class="forecast">
      <h3 class="eyebrow">"If you sign"</h3>
      if not preview.detail.is_empty() { <p class="entry-detail">{preview.detail}</p> }
      if ruling is :declare(_) {
        <ListLines lines={preview.lines}/>
        <LaneChanges changes={preview.consequences.lane_changes}/>
      } else {
        <ConsequenceList consequences={preview.consequences}/>
      }
    </div>
  }
}

fn usual_reasons(ruling: Ruling) -> List<Text> {
  match ruling {
    :confirm_heat(_) => ["Readings checked against the order of finish"]
    :disqualify(_) => [
      "False start",
      "Did not touch the wall at the turn",
      "Touched with one hand",
      "Underwater past 15 m",
      "Illegal kick",
    ]
    :reinstate(_) => ["Protest upheld", "The judge's slip named the wrong lane"]
    :approve(_) => ["The watches and the order of finish agree", "The slip shows a typing mistake"]
    :reject(_) => ["The touchpad agrees with the order of finish"]
    :settle_swim_off(_) => ["Swim-off swum and judged"]
    :reverse_correction(_) | :reverse_swim_off(_) | :reverse_withdrawal(_) => ["Signed in error"]
    :relist(_, _, _) => ["The entry form shows a mistake in the start list"]
    :withdraw(_) => ["Withdrawn by the coach"]
    :declare(_) => ["The time for withdrawals and protests has passed"]
    :resize(_) => ["The final was set up with the wrong number of lanes", "A lane is out of use"]
  }
}
