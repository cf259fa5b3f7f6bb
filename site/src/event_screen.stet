// An event's board.
import widgets/tabs
import ../../src/events
import ./entry_card { EntryList }
import ./heats_tab { HeatsTab }
import ./layout { Shell }

table Tab | title: Str {
  heats   | "Heats"
  history | "History"
}

view EventScreen(id: Int, edit tab: Tab = :heats) at "/events/{id}" in Shell {
  live board = await Server.events.board(id)
  live event = @board.event

  <title>{@event.name}</title>
  <main class="flow">
    <header>
      <hgroup>
        <p><a href="/meets/{@event.meet_id}">{@event.meet_name}</a></p>
        <h1>{@event.name}</h1>
      </hgroup>
    </header>
    <tabs.Tabs
      id="board"
      aria-label="Board"
      items={Tab.all}
      selected={@tab}
      on.select={@tab = value}
    >
      view label(choice) { {choice.title} }
    </tabs.Tabs>
    <tabs.Panel id="board" class="stack">
      match @tab {
        :heats => <HeatsTab board={@board}/>
        :history => <EntryList entries={@board.history}/>
      }
    </tabs.Panel>
  </main>
}
