// Says whether an event's final is provisional or declared, and leads to its start lists.
import icons { Icon }
import ../../src/events { Declared }
import ./figures { list_address }

// `children` go at the end, as a button would.
pub view FinalNotice(event_id: Int, declared: Declared, children: view()) {
  <div class="notice call final-notice" class.is-declared={declared.is_current}>
    <Icon name={icons.clipboard_list}/>
    <div>
      <p>
        <b>
          if declared.is_current { "The final is declared" } else { "The final is provisional" }
        </b>
      </p>
      if declared.lists == 0 {
        <p class="muted">"The referee hasn't declared it yet."</p>
      } else {
        <p class="row list-links">
          for number in reverse 1..=declared.lists key number {
            is_current = declared.is_current and number == declared.lists
            <a href={list_address(event_id, number)}>
              "Start list {number}{if is_current { "" } else { " (superseded)" }}"
            </a>
          }
        </p>
      }
    </div>
    children()
  </div>
}
