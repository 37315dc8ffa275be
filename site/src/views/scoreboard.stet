// Both bowlers' cards, frame by frame.
import fields
import extra/data_table
import /site/src/rules/game { Bowler }
import /site/src/rules/score { frame_count }
import /site/src/session

data Row { bowler: Bowler }
Row is fields.Fields

fn column(field: Str, label: Str) -> data_table.Column {
  data_table.column(field, label, sortable: false, has_data: false)
}

pub view Scoreboard() {
  live rows = Bowler.all.map(bowler => Row { bowler })
  live frames = List.filled_by(frame_count, frame => column("{frame}", "{frame + 1}"))
  live columns = [column("name", "Frame")] + @frames + [column("total", "Total")]
  live table = data_table.table(@rows, row => row.bowler.name, @columns)

  <div class="scoreboard">
    <data_table.Table table={@table} label="Scores" cards={false}>
      view cell(row, field) {
        if Size.of(field.to_int() else -1) is some(frame) {
          <Frame bowler={row.bowler} frame={frame}/>
        } else if field == "name" {
          <b class="name by-{row.bowler.name}">{session.name_of(row.bowler)}</b>
        } else {
          <b class="total by-{row.bowler.name}">"{session.game.side(row.bowler).card.total()}"</b>
        }
      }
    </data_table.Table>
  </div>
}

view Frame(bowler: Bowler, frame: Size) {
  live card = session.game.side(bowler).card
  live is_current = session.game.turn() == bowler and @card.frame() == frame

  <div class="frame by-{bowler.name}" class.current={@is_current}>
    <span class="marks">
      for at, mark in @card.marks(frame) key at {
        <i class.cleared={mark is not :count(_)}>{mark.symbol()}</i>
      }
    </span>
    <span class="running">
      if @card.running_total(frame) is some(total) { "{total}" }
    </span>
  </div>
}
