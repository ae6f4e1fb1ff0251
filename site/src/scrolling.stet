// What the page brings into view. That's the fax, until a career is over, and then it's the ledger.
// Three things would hide the ledger, and so give way to it here: the last reply, the keyboard
// going to the card that says "You exist.", and the browser going back to its place after a reload.
import browser
import ./game

// The cards that can end a game. A career that's won has both.
pub type Card = ending | ledger

// The keyboard goes to this one's heading, and the browser scrolls to follow it.
pub live focused_card: Card = if game.is_career_over { :ledger } else { :ending }

pub fn show_fax() {
  Window.scroll("roll", 0, 0)
  if not game.is_career_over { Window.scroll_into_view("machine") }
}

task show_ledger {
  restart on game.is_career_over

  window.history.scroll_restoration = if game.is_career_over { :manual } else { :auto }
  if not game.is_career_over { return }

  // In a window that's too short for all of it, the heading is what has to be seen.
  Window.scroll_into_view("ledger")
  Window.scroll_into_view("heading-ledger")
}
