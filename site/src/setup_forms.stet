// The referee's forms for setting up an event.
import editing { Draft }
import widgets/dialog { AlertDialog }
import ../../src/events { EventTitle }
import ../../src/setup { EventDetails }
import ./layout { Field }

pub view NewEventDialog(meet_id: Int, on.close) {
  <AlertDialog aria-label="Add an event" on.close={on.close()}>
    <form
      on.submit={
        _ = await Server.setup.add_event(meet_id, form)
        on.close()
      }
    >
      <h2>"Add an event"</h2>
      <Field
        label="Event"
        name="name"
        dir="auto"
        placeholder="Women 100 m Freestyle"
        required
        autofocus
      />
      <Field label="Places in the final" name="final_size" type="number" value="8" required/>
      <StartListField/>
      <footer>
        <button type="button" on.click={on.close()}>"Cancel"</button>
        <button class="primary">"Add the event"</button>
      </footer>
    </form>
  </AlertDialog>
}

pub view EditEventDialog(event: EventTitle, on.close) {
  var draft = Draft.of(EventDetails { name: event.name, final_size: event.final_size })

  <AlertDialog aria-label="Edit the event" on.close={on.close()}>
    <form
      edits={edit @draft}
      key={event.id}
      on.submit={
        await Server.setup.change_event(event.id, form)
        on.close()
      }
    >
      <h2>"Edit the event"</h2>
      <Field label="Event" value={edit @draft.name} dir="auto" required autofocus/>
      <Field label="Places in the final" type="number" value={edit @draft.final_size} required/>
      <footer>
        <button type="button" on.click={on.close()}>"Cancel"</button>
        <button class="primary">"Save"</button>
      </footer>
    </form>
  </AlertDialog>
}

pub view AddSwimmersDialog(event_id: Int, on.close) {
  <AlertDialog aria-label="Add swimmers" on.close={on.close()}>
    <form
      on.submit={
        await Server.setup.add_swimmers(event_id, form)
        on.close()
      }
    >
      <h2>"Add swimmers"</h2>
      <StartListField/>
      <footer>
        <button type="button" on.click={on.close()}>"Cancel"</button>
        <button class="primary">"Add them"</button>
      </footer>
    </form>
  </AlertDialog>
}

view StartListField() {
  <div>
    <label>
      "Start list"
      <textarea
        class="start-list"
        name="start_list"
        aria-label="Start list"
        placeholder="1, 4, Ada Voss, Harbor Otters"
        required
      ></textarea>
      <small>
        "One swimmer on each line: heat, lane, name, club. You can paste it from a spreadsheet."
      </small>
    </label>
  </div>
}
