import ./game
import ./rules/calendar { weekday_of }
import ./rules/departments { Department }
import ./views/board { Board }
import ./views/form { Application }
import ./views/roll { Roll }

view Page() {
  var selected = Department.payroll

  <div class="game light as-{game.branch.classification.name}">
    <header>
      <h1>"Kindly Resend Page Two"</h1>
      <p class="date">"Day {game.branch.today}, {weekday_of(game.branch.today).label}"</p>
      <nav aria-label="Game">
        <button aria-busy={game.is_printing} on.click={game.make_move(:wait)}>"Wait a day"</button>
      </nav>
    </header>
    <main>
      <div class="fax"><Roll/></div>
      <div class="room"><Board selected={@selected} on.select={@selected = value}/></div>
      <div class="desk">
        if game.bureaucracy.desk(@selected) is some(desk) { <Application desk={desk}/> }
      </div>
    </main>
  </div>
}
