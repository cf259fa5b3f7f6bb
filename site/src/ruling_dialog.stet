// Where the referee signs every kind of ruling, after seeing what it would do to the final.
import calls
import icons { Icon }
import locale
import router
import widgets/dialog { AlertDialog }
import widgets/toasts
import ../../share/pool { FinalSize }
import ../../share/ruling { Ruling }
import ../../src/rulings { Preview }
import ./entry_card { ConsequenceList, LaneChanges, ListLines }
import ./layout { Field }
import ./listing_fields { ListingFields }
import ./ordering { Lots, Ordering }
import ./reason_field { ReasonField }

// `seen` is the newest history entry that the referee has been shown. It doesn't follow the board,
// since a change that slips in behind the dialog hasn't been read.
data Request { event_id: Int, ruling: Ruling, seen: Int }

var requested: Request? = none

pub view RulingButton(event_id: Int, ruling: Ruling, seen: Int, children: view(), ...button) {
  <button on.click={@requested = Request { event_id, ruling, seen }} ...>children()</button>
}

// The layout draws this once, so it stays open even if someone else's change removes its button.
pub view RulingDialog() {
  // A request ends with its screen. The address changes first, and the old screen's buttons still
  // work until the next has loaded. A browser may also keep the whole page, to come Back to.
  task close_on_leaving {
    restart on router.url, router.shown_url()

    loop {
      @requested = none
      await Window.wait_for(["pagehide"])
    }
  }

  if @requested is some(request) {
    <AlertDialog class="ruling" aria-label="Ruling" on.close={@requested = none}>
      <RulingForm request={request}/>
    </AlertDialog>
  }
}

view RulingForm(request: Request) {
  var seen = request.seen
  var ruling = request.ruling
  var untouched = request.ruling
  var places: FinalSize? = if request.ruling is :resize(size) { size } else { none }
  live lacks_places = @ruling is :resize(_) and @places is none
  live asked: Ruling = if @places is some(size) { :resize(size) } else { @ruling }
  live preview = Server.rulings.preview(request.event_id, @asked, @seen)
  live on_screen = calls.keep_previous(@preview)
  live can_sign = @preview is some(shown) and shown.missed.is_empty() and shown.problem is none

  // What the referee has just read may have changed who is tied, or a field that they've left
  // alone.
  fn catch_up(shown: Preview) {
    @seen = shown.latest_entry
    if @ruling is :settle_swim_off(order) {
      tied = shown.contenders.map(contender => contender.spot)
      @ruling = :settle_swim_off(tied.sorted_by(spot => order.find(spot) else order.size))
    }

    if @ruling is :declare(_) and shown.problem is not none { @ruling = :declare([]) }
    if @ruling is :relist(spot, swimmer, club)
        and @untouched is :relist(_, old_swimmer, old_club)
        and shown.listed is some(now) {
      @ruling = :relist(
        spot,
        if swimmer == old_swimmer { now.swimmer } else { swimmer },
        if club == old_club { now.club } else { club },
      )
      @untouched = :relist(spot, now.swimmer, now.club)
    }
  }

  <form
    on.submit={
      // allow(unchecked-edit): the reason replaces nothing, and the server checks `seen`.
      await Server.rulings.sign(request.event_id, @asked, @seen, form)
      toasts.show("Signed and entered in the history.", kind: :success)
      @requested = none
    }
  >
    if @on_screen.value is some(shown) {
      <h2>{shown.question}</h2>
      if @ruling is :settle_swim_off(order) {
        <p class="muted">"Drag them into the order that they finished in."</p>
        <Ordering
          label="Order of finish"
          order={order}
          contenders={shown.contenders}
          on.change={@ruling = :settle_swim_off(value)}
        />
      }
      if @ruling is :declare(draw) {
        <Lots draw={draw} level={shown.level} on.change={@ruling = :declare(value)}/>
      }
    }
    if @ruling is :relist(spot, swimmer, club) {
      <ListingFields
        swimmer={swimmer}
        club={club}
        on.swimmer={@ruling = :relist(spot, value, club)}
        on.club={@ruling = :relist(spot, swimmer, value)}
      />
    }
    if @ruling is :resize(_) {
      <Field label="Places in the final" type="number" value={edit @places} required autofocus/>
    }
    if @lacks_places {
      <p class="notice problem">"Enter a whole number from 1 to 10."</p>
    } else if @on_screen.value is some(shown) {
      <Forecast preview={shown} ruling={@ruling} on.catch_up={catch_up(shown)}/>
    } else {
      <p class="skeleton">"Working out what this would do…"</p>
    }
    <ReasonField
      suggestions={usual_reasons(request.ruling)}
      has_focus={request.ruling is not (:relist(_, _, _) | :resize(_))}
    />
    <footer>
      <button type="button" on.click={@requested = none}>"Cancel"</button>
      <button class="primary" disabled={@lacks_places or not @can_sign}>
        <Icon name={icons.signature}/>"Sign"
      </button>
    </footer>
  </form>
}

view Forecast(preview: Preview, ruling: Ruling, on.catch_up) {
  if not preview.missed.is_empty() {
    <div class="notice missed" role="alert">
      <b>"This happened after your screen was drawn"</b>
      <ul>
        for i, entry in preview.missed key i {
          <li>{entry.summary} <ListLines lines={entry.lines}/></li>
        }
      </ul>
      <button type="button" class="small" on.click={on.catch_up()}>"I've read this"</button>
    </div>
  }
  if not preview.doubtful.is_empty() {
    <p class="notice caution">
      "The touchpad is more than 0.30 s from the watches for {locale.list(preview.doubtful)}. Signing gives them a place by the touchpad's time."
    </p>
  }
  if preview.consequences.supersedes is some(number) {
    <p class="notice caution supersedes">
      "Signing supersedes start list {number}, even if this is undone later. The final is then provisional until it's declared again."
    </p>
  }
  if preview.problem is some(problem) {
    <p class="notice problem">{problem}</p>
  } else {
    <div class="forecast">
      <h3 class="eyebrow">"If you sign"</h3>
      if not preview.detail.is_empty() { <p class="entry-detail">{preview.detail}</p> }
      if ruling is :declare(_) {
        <ListLines lines={preview.lines}/>
        <LaneChanges changes={preview.consequences.lane_changes}/>
      } else {
        <ConsequenceList consequences={preview.consequences}/>
      }
    </div>
  }
}

fn usual_reasons(ruling: Ruling) -> List<Text> {
  match ruling {
    :confirm_heat(_) => ["Readings checked against the order of finish"]
    :disqualify(_) => [
      "False start",
      "Did not touch the wall at the turn",
      "Touched with one hand",
      "Underwater past 15 m",
      "Illegal kick",
    ]
    :reinstate(_) => ["Protest upheld", "The judge's slip named the wrong lane"]
    :approve(_) => ["The watches and the order of finish agree", "The slip shows a typing mistake"]
    :reject(_) => ["The touchpad agrees with the order of finish"]
    :settle_swim_off(_) => ["Swim-off swum and judged"]
    :reverse_correction(_) | :reverse_swim_off(_) | :reverse_withdrawal(_) => ["Signed in error"]
    :relist(_, _, _) => ["The entry form shows a mistake in the start list"]
    :withdraw(_) => ["Withdrawn by the coach"]
    :declare(_) => ["The time for withdrawals and protests has passed"]
    :resize(_) => ["The final was set up with the wrong number of lanes", "A lane is out of use"]
  }
}
