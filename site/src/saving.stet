// Keeps the game in the browser, and the same in every tab.
import storage
import ./rules/saved { Saved, scores_in, with_rescued }
import ./rules/scores { Scores }

const storage_key = "kindly-resend-page-two"

// If the text can't be read, this goes on holding the game that it had, or else a new one.
live slot = storage.slot(storage_key, Saved())

// This reads just the best scores from the same text, and is never written.
live scores_alone = storage.slot(storage_key, Scores(), from_text: scores_in)

// What's known of a save that can't be read.
data Damage { rescued: Scores, has_notice: Bool }

live damage: Damage? = if @slot.is_unreadable {
  // A change ends the notice even if it couldn't be saved, since that has a notice of its own.
  Damage { rescued: @scores_alone.value, has_notice: not @slot.has_failed }
} else {
  none
}

// All that the page shows of a save.
data Reading { game: Saved, has_notice: Bool = false }

fn reading_of(game: Saved, damage_found: Damage?) -> Reading {
  found = damage_found else return Reading { game }
  Reading { game: with_rescued(game, found.rescued), has_notice: found.has_notice }
}

pub live current = reading_of(@slot.value, @damage).game
pub live shows_unreadable_notice = @damage?.has_notice else false

type StaleTab {}

// A tab that has been asleep may be showing a game that another has since changed or replaced. What
// the player did was meant for the one shown, so the tab only catches up, and this returns false.
pub fn change_shown_game(change: pure fn(edit Saved)) -> ignorable Bool {
  shown = Reading { game: @current, has_notice: @shows_unreadable_notice }
  @slot.read_again()
  @scores_alone.read_again()
  damage_now = @damage
  @slot.change(newest => {
    // Only a failure stops the slot from writing.
    if reading_of(newest, damage_now) != shown { fail StaleTab {} }

    // Any scores that were rescued are saved along with the change.
    newest = copy shown.game
    change(edit newest)
  }) catch StaleTab(_) {
    return false
  }

  true
}
