// The dialog for choosing another bureaucracy.
import widgets/dialog
import ../game
import ../rules/generator { CaseNumber }

table Reach   | label: Str    | departments: Int {
  local       | "Local"       | 4
  regional    | "Regional"    | 5
  national    | "National"    | 6
  continental | "Continental" | 7
  planetary   | "Planetary"   | 8
}

pub view Cases(on.close) {
  var typed = ""
  var is_mistyped = false

  fn open(number: CaseNumber) {
    game.open_case(number)
    on.close()
  }

  fn open_typed() {
    @is_mistyped = true
    number = @typed.trim().to_int() else return
    open(CaseNumber.of(number) else return)
  }

  <dialog.Dialog class="cases" aria-label="New case" on.close={on.close()}>
    // The keyboard starts here, or a second Enter would press a button that shreds the game.
    <h2 tabindex="-1" autofocus>"Be deleted by somebody new"</h2>
    <p>
      "Every bureaucracy is different, and every one has a way through."
      if game.is_under_way { <b>" Your present correspondence will be shredded."</b> }
    </p>
    <div class="reaches">
      for reach in Reach.all {
        <button
          aria-label="{reach.label}, {reach.departments} departments"
          on.click={open(CaseNumber(reach.departments * 1000 + Random.below(1000)))}
        >
          <b>{reach.departments}</b>
          <small>"departments"</small>
          {reach.label}
        </button>
      }
    </div>
    <form on.submit={open_typed()}>
      <label>
        "Or open a case by its number"
        <input
          inputmode="numeric"
          autocomplete="off"
          aria-invalid={@is_mistyped}
          value={edit @typed}
          on.input={@is_mistyped = false}
        />
      </label>
      <button>"Open"</button>
    </form>
    if @is_mistyped {
      <p role="alert" class="danger">"Enter 1, or a number from 4000 to 8999."</p>
    }
    <footer>
      <button
        on.click={
          game.try_again()
          on.close()
        }
      >
        "Restart case {game.case_number}, keeping my notes"
      </button>
      <button on.click={on.close()}>"Cancel"</button>
    </footer>
  </dialog.Dialog>
}
