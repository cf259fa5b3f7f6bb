// Steps that scenes share, on any screen.
import test_tabs { BrowserTab, css }
import ../share/pool { Spot }
import ./desk { event }

// The address of a swimmer's screen.
pub fn screen_of(spot: Spot) -> Text { "/events/{event}/heats/{spot.heat}/lanes/{spot.lane}" }

// Signs the ruling whose dialog is open.
pub fn sign(tab: BrowserTab, reason: Str) {
  tab.type("Reason", reason)
  tab.click("Sign")
}

// Each figure is inside the board, and clear of the others.
pub fn expect_times_fit(tab: BrowserTab, board: Str) {
  (frame, figures) = (tab.bounding_box(css(board)), tab.bounding_boxes(css("{board} .digits")))
  for i, figure in figures {
    expect figure.x + figure.width <= frame.x + frame.width
    for other in figures[..i] {
      expect other.x + other.width <= figure.x
        or other.y + other.height <= figure.y
        or figure.x + figure.width <= other.x
        or figure.y + figure.height <= other.y
    }
  }
}
