// The ruling that the referee has asked to make, and the button that asks.
import ../../share/ruling { Ruling }

// `seen` is the newest history entry that the referee has been shown. It doesn't follow the board,
// since a change that slips in behind the dialog hasn't been read.
pub data Request { event_id: Int, ruling: Ruling, seen: Int }

// The ruling's dialog is open while there is one.
pub var current: Request? = none

pub fn close() { @current = none }

pub view RulingButton(event_id: Int, ruling: Ruling, seen: Int, children: view(), ...button) {
  <button on.click={@current = Request { event_id, ruling, seen }} ...>children()</button>
}
