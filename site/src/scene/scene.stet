// The branch itself, which takes its classification seriously.
import ../game
import ../rules/classifications { Classification }
import ../words/gossip
import ./furniture { Desk, FaxMachine, Sign }
import ./rooms/monastery { Candle, Monastery }
import ./rooms/museum { DisplayCase, Museum }
import ./rooms/office { Office }
import ./rooms/ship { Gull, Ship }
import ./rooms/wetland { Heron, Wetland }
import ./staff { Clive, Maureen }
import ./paper { Paper }

pub view Scene() {
  live classification = game.branch.classification
  live is_paid = game.branch.is_reinstated()

  <figure>
    <div class="mount">
      <svg
        viewBox="0 0 800 430"
        role="img"
        aria-label="The branch as {@classification.label}, with a long fax curling across the floor"
      >
        <g class="set" class.afloat={@classification == :ship} key={@classification.name}>
          <Backdrop classification={@classification}/>
          <Sign words={name_plate(@classification)} is_reinstated={@is_paid}/>
          <Clive classification={@classification} is_paid={@is_paid}/>
          <Maureen classification={@classification} is_paid={@is_paid}/>
          <Desk is_paid={@is_paid}/>
          <Foreground classification={@classification}/>
          <FaxMachine is_printing={game.is_printing}/>
          <Paper/>
        </g>
      </svg>
    </div>
    <figcaption>
      if @is_paid {
        {gossip.last_diary_entry}
      } else {
        {gossip.diary(@classification, game.branch.today)}
      }
    </figcaption>
  </figure>
}

table name_plate(classification: Classification) -> Str {
  :office    => "BRANCH 114"
  :ship      => "S.S. BRANCH 114"
  :museum    => "THE 114 COLLECTION"
  :monastery => "ABBEY OF ST 114"
  :wetland   => "114 MARSH"
}

view Backdrop(classification: Classification) {
  match classification {
    :office => <Office/>
    :ship => <Ship/>
    :museum => <Museum/>
    :monastery => <Monastery/>
    :wetland => <Wetland/>
  }
}

// What stands in front of the staff.
view Foreground(classification: Classification) {
  match classification {
    :ship => <Gull/>
    :museum => <DisplayCase/>
    :monastery => {
      <Candle x={512} y={164}/>
      <Candle x={642} y={114}/>
    }
    :wetland => <Heron/>
    :office => {}
  }
}
