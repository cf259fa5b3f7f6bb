// Every meet in the register, and where the referee starts a new one.
import locale
import router
import ../../src/meets { MeetList }
import ../../src/sample
import ../../src/setup
import ./figures { Named }
import ./layout { Field, Shell }

view MeetsScreen() at "/meets" in Shell {
  live list = await Server.meets.list()

  <MeetChooser list={@list}/>
}

pub view MeetChooser(list: MeetList) {
  <title>"Meets"</title>
  <main class="flow">
    <h1>"Meets"</h1>
    <div class="with-aside">
      <div class="stack">
        if list.meets.is_empty() { <p class="empty">"No meet has been set up yet."</p> }
        for meet in list.meets {
          <div class="board event-card">
            <h2><a href="/meets/{meet.id}"><Named name={meet.name}/></a></h2>
            <p class="muted">
              {locale.date(meet.date, :long)}
              if meet.is_sample { " · Sample" }
            </p>
          </div>
        }
        if list.may_set_up and not list.meets.any(meet => meet.is_sample) { <SampleOffer/> }
      </div>
      if list.may_set_up { <NewMeetForm/> }
    </div>
  </main>
}

view SampleOffer() {
  <div class="card stack">
    <h2>"Try it first"</h2>
    <p class="muted">
      "The sample is a made-up morning of heats, with a correction to decide, a tie to settle and a heat still to time. Like any meet, it stays in the register."
    </p>
    <button
      on.click={
        id = await Server.sample.load()
        router.push("/meets/{id}")
      }
    >
      "Load the sample meet"
    </button>
  </div>
}

view NewMeetForm() {
  <form
    class="card"
    on.submit={
      id = await Server.setup.add_meet(form)
      router.push("/meets/{id}")
    }
  >
    <h2>"Start a meet"</h2>
    <Field label="Name of the meet" name="name" dir="auto" required autocomplete="off"/>
    <Field label="Date" name="date" type="date" required/>
    <button class="primary">"Start the meet"</button>
  </form>
}
