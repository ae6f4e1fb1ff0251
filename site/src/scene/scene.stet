// The branch itself, which takes its classification seriously.
import ../game
import ../printer
import ../rules/classifications { Classification }
import ../words/gossip
import ./furniture { Chair, Desk, FaxMachine, Sign }
import ./rooms/monastery { Candle, Monastery }
import ./rooms/museum { DisplayCase, Museum }
import ./rooms/office { Office }
import ./rooms/ship { Gull, Ship }
import ./rooms/wetland { Heron, Wetland }
import ./staff { Clive, Maureen, Mood }
import ./paper { Paper }
import ./tin { Tin }

const worrying_biscuits = 5

pub view Scene() {
  live classification = game.branch.classification
  live is_paid = game.branch.is_reinstated()
  live biscuits = game.career?.tin()
  live is_running_out = @biscuits is some(left) and left <= worrying_biscuits
  live mood: Mood = if @is_paid { :paid } else if @is_running_out { :worried } else { :calm }
  live deserted = if game.is_lost { "deserted " } else { "" }

  <figure>
    <div class="mount">
      <svg
        viewBox="0 0 800 430"
        role="img"
        aria-label="The {@deserted}branch as {@classification.label}, with a long fax curling across the floor"
      >
        <g class="set" class.afloat={@classification == :ship} key={@classification.name}>
          <Backdrop classification={@classification}/>
          <Sign words={name_plate(@classification)} is_reinstated={@is_paid}/>
          <Chair/>
          if not game.is_lost {
            <Clive classification={@classification} is_paid={@is_paid}/>
            <Maureen classification={@classification} mood={@mood}/>
          }
          <Desk is_paid={@is_paid}/>
          <Foreground classification={@classification}/>
          <FaxMachine is_printing={printer.is_busy}/>
          <Paper/>
          if game.is_lost {
            <rect class="dusk" x="-20" y="-20" width="840" height="470"/>
          }
          if @biscuits is some(left) { <Tin biscuits={left}/> }
        </g>
      </svg>
    </div>
    <figcaption>
      if @is_paid {
        {gossip.last_diary_entry}
      } else if game.is_lost {
        {gossip.farewell}
      } else if @biscuits is some(left) and @is_running_out {
        {gossip.worry(left)}
      } else {
        {gossip.diary(@classification, game.branch.today, has_tin: @biscuits is not none)}
      }
    </figcaption>
  </figure>
}

table name_plate(classification: Classification) -> Str {
  :office    => "BRANCH 114"
  :ship      => "S.S. BRANCH 114"
  :museum    => "THE 114 COLLECTION"
  :monastery => "ABBEY OF ST 114"
  :wetland   => "114 MARSH"
}

view Backdrop(classification: Classification) {
  match classification {
    :office => <Office/>
    :ship => <Ship/>
    :museum => <Museum/>
    :monastery => <Monastery/>
    :wetland => <Wetland/>
  }
}

// What stands in front of the staff.
view Foreground(classification: Classification) {
  match classification {
    :ship => <Gull/>
    :museum => <DisplayCase/>
    :monastery => {
      <Candle x={512} y={164}/>
      <Candle x={642} y={114}/>
    }
    :wetland => <Heron/>
    :office => {}
  }
}
