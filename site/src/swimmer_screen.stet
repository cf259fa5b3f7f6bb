// One swim, and the story of how it came to stand where it does.
import icons { Icon }
import locale
import ../../share/direction { isolated }
import ../../share/pool { Heat, LaneNumber, Spot }
import ../../share/readings { Device }
import ../../src/events { LaneRow }
import ../../src/story { Chapter, Story }
import ./entry_card { EntryCard, lane_words, news }
import ./figures { DoubtKey, Named, OfficialTime, Reading, StatusBadge }
import ./final_notice { FinalNotice }
import ./layout { Shell }
import ./notes_card { NotesCard }
import ./place_chart { PlaceChart }
import ./proposal_card { ProposalCard }
import ./ruling_request { RulingButton }
import ./timing_forms { CorrectionDialog }
import ../../src/notes

view SwimmerScreen(
  id: Int,
  heat: Heat,
  lane: LaneNumber,
) at "/events/{id}/heats/{heat}/lanes/{lane}" in Shell {
  live story = await Server.story.of_swim(id, Spot { heat, lane })
  live notes = await Server.notes.on_swim(id, Spot { heat, lane })
  live swim = @story.lane

  <title>"{isolated(@swim.swimmer)}, {isolated(@story.event.name)}"</title>
  <main class="flow">
    <header>
      <hgroup>
        <p class="crumbs">
          <a href="/meets/{@story.event.meet_id}"><Named name={@story.event.meet_name}/></a>
          " / "
          <a href="/events/{id}"><Named name={@story.event.name}/></a>
        </p>
        <h1><Named name={@swim.swimmer}/></h1>
        <p><Named name={@swim.club}/> ", {@swim.spot.words()}"</p>
        if @swim.entered_as is some(name) { <p>"First entered as " <Named name={name}/></p> }
      </hgroup>
      <div class="row actions"><Actions story={@story}/></div>
    </header>
    <Scoreboard story={@story}/>
    <DoubtKey lanes={[@swim]}/>
    <FinalNotice event_id={id} declared={@story.declared}/>
    if @story.chapters.first_where(it => @swim.proposal == it.entry.number) is some(proposed) {
      <ProposalCard
        event_id={id}
        lane={@swim}
        entry={proposed.entry}
        may_rule={@story.allowed.has(:rule)}
        seen={@story.latest_entry}
      />
    }
    <div class="with-aside">
      <div class="stack">
        <h2 class="eyebrow">"The whole story, newest first"</h2>
        if @story.chapters.is_empty() { <p class="empty">"This lane hasn't been entered yet."</p> }
        <ol class="timeline">
          for chapter in @story.chapters key chapter.entry.number {
            <ChapterCard event_id={id} chapter={chapter}/>
          }
        </ol>
      </div>
      <aside class="stack">
        <PlaceChart chapters={@story.chapters} final_size={@story.event.final_size}/>
        <NotesCard
          event_id={id}
          lane={@swim}
          notes={@notes}
          may_write={@story.allowed.has(:keep_time)}
        />
      </aside>
    </div>
  </main>
}

view Scoreboard(story: Story) {
  live swim = story.lane

  <dl class="board scoreboard is-{@swim.position.status.name}">
    <div class="headline-figure">
      <dt class="eyebrow">"Place"</dt>
      <dd class="digits place">{@swim.position.short_words()}</dd>
      <dd><StatusBadge lane={@swim}/></dd>
      if @swim.is_withdrawn and @swim.position.place is none {
        <dd><span class="lamp is-withdrawn">"Withdrawn"</span></dd>
      }
    </div>
    <div class="headline-figure">
      <dt class="eyebrow">"Official time"</dt>
      <dd><OfficialTime lane={@swim}/></dd>
      if @swim.is_corrected { <dd><span class="lamp is-pending">"Corrected"</span></dd> }
    </div>
    for device in Device.all key device {
      <div>
        <dt class="eyebrow">{device.title}</dt><dd><Reading lane={@swim} device={device}/></dd>
      </div>
    }
  </dl>
}

view Actions(story: Story) {
  var is_proposing = false

  (event_id, swim) = (story.event.id, story.lane)

  if story.allowed.has(:keep_time) and swim.readings is not none and swim.proposal is none {
    <button on.click={@is_proposing = true}>
      <Icon name={icons.pencil}/>"Propose a correction"
    </button>
  }
  if @is_proposing {
    <CorrectionDialog event_id={event_id} lane={swim} on.close={@is_proposing = false}/>
  }
  if story.allowed.has(:rule) {
    <RulingButtons event_id={event_id} swim={swim} seen={story.latest_entry}/>
  }
}

view RulingButtons(event_id: Int, swim: LaneRow, seen: Int) {
  if swim.is_corrected {
    <RulingButton event_id={event_id} ruling={:reverse_correction(swim.spot)} seen={seen}>
      <Icon name={icons.undo_2}/>
      "Reverse the correction"
    </RulingButton>
  }
  if swim.has_swum_off {
    <RulingButton event_id={event_id} ruling={:reverse_swim_off(swim.spot)} seen={seen}>
      <Icon name={icons.undo_2}/>
      "Reverse the swim-off"
    </RulingButton>
  }
  if swim.is_withdrawn {
    <RulingButton event_id={event_id} ruling={:reverse_withdrawal(swim.spot)} seen={seen}>
      <Icon name={icons.undo_2}/>
      "Reverse the withdrawal"
    </RulingButton>
  } else if swim.position.place is not none {
    <RulingButton event_id={event_id} ruling={:withdraw(swim.spot)} seen={seen}>
      <Icon name={icons.user_minus}/>
      "Withdraw"
    </RulingButton>
  }
  if swim.readings is not none {
    <RulingButton
      event_id={event_id}
      ruling={:relist(swim.spot, swim.swimmer, swim.club)}
      seen={seen}
    >
      <Icon name={icons.user_pen}/>
      "Correct the name or club"
    </RulingButton>
    if swim.position.status is :disqualified {
      <RulingButton event_id={event_id} ruling={:reinstate(swim.spot)} seen={seen}>
        <Icon name={icons.rotate_ccw}/>
        "Reinstate"
      </RulingButton>
    } else {
      <RulingButton class="danger" event_id={event_id} ruling={:disqualify(swim.spot)} seen={seen}>
        <Icon name={icons.ban}/>
        "Disqualify"
      </RulingButton>
    }
  }
}

view ChapterCard(event_id: Int, chapter: Chapter) {
  <EntryCard event_id={event_id} entry={chapter.entry}>
    if chapter.move is some(move) {
      <div class="impact is-{move.after.status.name}">
        <b class="digits">{move.before.words_to(move.after)}</b>
        if not news(move).is_empty() { <em>{news(move)}</em> }
        if chapter.causes.is_empty() {
          <span>"From the ruling on this swim"</span>
        } else {
          <span>"Because {locale.list(chapter.causes)}"</span>
        }
      </div>
    }
    if chapter.lane is some(change) {
      <div class="impact is-reserve">
        <span><Named name={change.swimmer}/> " {lane_words(change)}"</span>
      </div>
    }
  </EntryCard>
}
