import ../actions
import ../game
import ../printer
import ../rules/bureaucracy { Desk }
import ../words/gossip
import ../words/wording
import ./portrait { Portrait }

pub view Clerk(desk: Desk) {
  live department = desk.department
  live is_friend = game.branch.friend == @department

  <section class="clerk from-{@department.name}" aria-label="Clerk" tabindex="-1">
    <div class="photo"><Portrait department={@department} is_smiling={@is_friend}/></div>
    <div>
      if @is_friend {
        <p class="favour">
          <b>{@department.clerk}</b> " is your friend, and will {wording.favour(desk)}."
        </p>
      } else {
        <p class="favour">
          "For a friend, " <b>{@department.clerk}</b> " would {wording.favour(desk)}."
        </p>
        <button
          class="small"
          aria-disabled={printer.is_busy}
          on.click={actions.make_move(:befriend(@department))}
        >
          "Befriend {@department.clerk}"
        </button>
        <p class="cost">
          "It takes a day, and {gossip.gift(@department)}."
          if game.branch.friend is some(friend) { " You would lose {friend.clerk}." }
        </p>
      }
    </div>
  </section>
}
