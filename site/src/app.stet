import icons { Icon }
import ./actions
import ./game
import ./printer
import ./rules/calendar { weekday_of }
import ./rules/career { Career, case_count, page_two_price }
import ./rules/departments { Department }
import ./saving
import ./scene/scene { Scene }
import ./views/board { Board }
import ./views/cases { Cases }
import ./views/ending { Ending }
import ./views/folder { Divider, Folder }
import ./views/help { Help }
import ./views/ledger { Ledger }
import ./views/roll { Roll }
import ./words/wording

// Nothing is saved without a check that the saved game is the one on the screen.
claim never uses Storage.set except [saving.change_shown_game]

type Dialog = cases | help

view Page() {
  var selected = Department.payroll
  var divider = Divider.form
  var open_dialog: Dialog? = none

  // A new case may not have the department that was selected, but it always has Payroll.
  live desk = game.bureaucracy.desk(@selected) else game.bureaucracy.desk(:payroll)
  live day = game.branch.today
  live loses_tomorrow = game.branch.classification.loses(game.branch.today + 1)

  fn open_form(department: Department) {
    @selected = department
    @divider = :form
  }

  <div class="game light as-{game.branch.classification.name}">
    <header>
      <h1>"Kindly Resend Page Two"</h1>
      <div class="standing">
        <p class="case-number">"Case {game.case_number}"</p>
        <p class="date">"Day {@day}, {weekday_of(@day).label}"</p>
        if @loses_tomorrow and game.can_move { <p class="warning-note">"Tomorrow will be lost"</p> }
        if game.career is some(career) { <Rations career={career}/> }
      </div>
      <nav aria-label="Game">
        if game.can_move {
          <button aria-disabled={printer.is_busy} on.click={actions.make_move(:wait)}>
            "Wait a day"
          </button>
          <button
            aria-disabled={not actions.can_ask_for_page_two}
            aria-describedby={if game.can_afford_page_two { none } else { some("too-few") }}
            on.click={actions.ask_for_page_two()}
          >
            "Stuck? Ask for page two"
            if game.career is not none { " " <small>"Costs {page_two_price} biscuits"</small> }
          </button>
        }
        <button on.click={@open_dialog = :help}>"How to play"</button>
        <button on.click={@open_dialog = :cases}>"New case"</button>
      </nav>
    </header>
    if saving.shows_unreadable_notice {
      <p class="unreadable" role="alert">"Some or all of your saved game couldn't be read."</p>
    }
    <main>
      <div class="fax"><Roll/></div>
      <div class="room">
        <Scene/>
        <Board selected={@desk?.department else :payroll} on.select={open_form(value)}/>
      </div>
      // A new case's form appears where the button for it was, and mustn't take a second click.
      <div class="desk" inert={printer.is_busy and game.has_no_steps}>
        if game.career is some(career) and career.is_over() {
          <Ledger career={career} on.new_career={@open_dialog = :cases}/>
        }
        if game.fax.pay_day() is some(pay_day) {
          <Ending pay_day={pay_day} on.new_case={@open_dialog = :cases}/>
        } else if game.can_move and @desk is some(desk) {
          <Folder desk={desk} divider={edit @divider}/>
        }
      </div>
    </main>
    match @open_dialog {
      some(:cases) => <Cases on.close={@open_dialog = none}/>
      some(:help) => <Help on.close={@open_dialog = none}/>
      none => {}
    }
  </div>
}

view Rations(career: Career) {
  <div class="rations">
    <p class="career">"Career {career.number}, case {career.eaten.size} of {case_count}"</p>
    <p class="biscuits"><Icon name={icons.cookie}/>"{wording.biscuits(career.tin())} left"</p>
    if game.can_move and not game.can_afford_page_two {
      <p id="too-few" class="warning-note">"Page two needs {page_two_price + 1} in the tin"</p>
    }
  </div>
}
