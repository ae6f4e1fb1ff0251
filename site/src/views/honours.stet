// The careers that have been won, each with its best score.
import extra/data_table
import ../game

// The order is one of the game's rules, so it can't be changed here.
const columns = [
  data_table.column("career", "Career won", sortable: false),
  data_table.column("biscuits", "Best score", sortable: false, numeric: true),
]

pub view Honours() {
  live table = data_table.table(game.ranking, it => "{it.career}", columns, is_paged: false)

  <data_table.Table table={@table} label="Careers won" cards={false} style.max-height="13rem"/>
}
