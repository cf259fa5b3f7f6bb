// A correction that's waiting for the referee.
import icons { Icon }
import ../../src/events { LaneRow }
import ../../src/history { ShownEntry }
import ./entry_card { Signed }
import ./figures { Named, swim_address }
import ./ruling_request { RulingButton }

pub view ProposalCard(event_id: Int, lane: LaneRow, entry: ShownEntry, may_rule: Bool, seen: Int) {
  <div class="notice call proposal">
    <Icon name={icons.pencil}/>
    <div>
      <p>
        <b>
          "Correction proposed for "
          <a href={swim_address(event_id, lane.spot)}><Named name={lane.swimmer}/></a>
        </b>
        " "
        <span class="entry-detail">{entry.detail}</span>
      </p>
      <p>{entry.reason else ""}</p>
      <Signed signer={entry.signer}/>
    </div>
    if may_rule {
      <div class="row">
        <RulingButton
          aria-label="Reject the correction for {lane.swimmer}"
          event_id={event_id}
          ruling={:reject(lane.spot)}
          seen={seen}
        >
          "Reject"
        </RulingButton>
        <RulingButton
          class="primary"
          aria-label="Approve the correction for {lane.swimmer}"
          event_id={event_id}
          ruling={:approve(lane.spot)}
          seen={seen}
        >
          "Approve"
        </RulingButton>
      </div>
    } else {
      <span class="lamp is-pending">"Waiting for the referee"</span>
    }
  </div>
}
