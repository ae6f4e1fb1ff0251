// The dialog for choosing another bureaucracy, or a career.
import widgets/dialog
import ../actions
import ../game
import ../rules/career { Career, CareerNumber, case_count }
import ../rules/generator { CaseNumber }
import ../words/wording
import ./honours { Honours }

table Reach   | label: Str    | departments: Int {
  local       | "Local"       | 4
  regional    | "Regional"    | 5
  national    | "National"    | 6
  continental | "Continental" | 7
  planetary   | "Planetary"   | 8
}

// What starting a career would shred.
live at_stake = [
  game.unfinished_career.map(it => "career {it.number}"),
  if game.is_single_under_way { some("single case {game.case_number}") } else { none },
].filter_map(it => it)

pub view Cases(on.close) {
  fn open(number: CaseNumber) {
    actions.open_case(number)
    on.close()
  }

  fn start(number: CareerNumber) {
    actions.start_career(number)
    on.close()
  }

  <dialog.Dialog class="cases" aria-label="New case" on.close={on.close()}>
    // The keyboard starts here, or a second Enter would press a button that shreds the game.
    <h2 tabindex="-1" autofocus>"Be deleted by somebody new"</h2>
    <p>
      "Every bureaucracy is different, and every one has a way through."
      if game.is_single_under_way { <b>" Your present correspondence will be shredded."</b> }
      if game.unfinished_career is some(career) {
        " A single case leaves career {career.number} aside, for you to resume."
      }
    </p>
    <div class="reaches">
      for reach in Reach.all {
        <button
          aria-label="{reach.label}, {reach.departments} departments"
          on.click={open(CaseNumber(reach.departments * 1000 + Random.below(1000)))}
        >
          <b>{reach.departments}</b>
          <small>"departments"</small>
          {reach.label}
        </button>
      }
    </div>
    <ByNumber
      label="Or open a case by its number"
      verb="Open"
      range="Enter 1, or a number from 4000 to 8999."
      accepts={is_case}
      on.choose={open(CaseNumber(value))}
    />
    <section aria-label="Careers">
      <h3>"Or make a career of it"</h3>
      if game.career_aside is some(career) { <Resume career={career} on.close={on.close()}/> }
      <p>
        "Five cases, each larger than the last, on one tin of biscuits."
        if not @at_stake.is_empty() {
          <b>" Starting a new career will shred {@at_stake.join(" and ")}."</b>
        }
      </p>
      <div class="careers">
        <button on.click={start(CareerNumber(Random.below(1000)))}>"Start a random career"</button>
        <ByNumber
          label="Or start a career by its number"
          verb="Start"
          range="Enter a number from 0 to 999."
          accepts={is_career}
          on.choose={start(CareerNumber(value))}
        />
      </div>
      if not game.ranking.is_empty() { <Honours/> }
    </section>
    <footer>
      if game.career is none or game.can_move {
        <button
          on.click={
            actions.try_again()
            on.close()
          }
        >
          "Restart case {game.case_number}, keeping my notes"
        </button>
      }
      <button on.click={on.close()}>"Cancel"</button>
    </footer>
  </dialog.Dialog>
}

view Resume(career: Career, on.close) {
  <div class="resume">
    <button
      class="primary"
      on.click={
        actions.resume_career()
        on.close()
      }
    >
      "Resume career {career.number}"
    </button>
    <p>
      "Case {career.eaten.size} of {case_count}, with {wording.biscuits(career.tin())} left."
      if game.is_single_under_way {
        <b>" Resuming will shred single case {game.case_number}."</b>
      }
    </p>
  </div>
}

fn is_case(number: Int) -> Bool { CaseNumber.of(number) is not none }

fn is_career(number: Int) -> Bool { CareerNumber.of(number) is not none }

view ByNumber(label: Str, verb: Str, range: Str, accepts: fn(Int) -> Bool, on.choose: Int) {
  var typed = ""
  var is_mistyped = false

  fn submit() {
    if @typed.trim().to_int() is some(number) and accepts(number) {
      on.choose(number)
    } else {
      @is_mistyped = true
      Window.scroll_into_view("range-{verb}")
    }
  }

  <form on.submit={submit()}>
    <label>
      {label}
      <input
        inputmode="numeric"
        autocomplete="off"
        aria-invalid={@is_mistyped}
        value={edit @typed}
        on.input={@is_mistyped = false}
      />
    </label>
    <button>{verb}</button>
  </form>
  if @is_mistyped {
    <p id="range-{verb}" role="alert" class="danger">{range}</p>
  }
}
