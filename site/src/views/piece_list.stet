// How many dominoes to count out for each line.
import fields
import extra/data_table
import ../rules/network { Count }
import ../rules/words
import ../state/saved
import ../state/shown
import ./letter { Letter }

data Row {
  number: Count,
  straight: Int,
  detour: Int,
  pieces: Int,
  start: Int,
  end: Int,
  outcome: Text,
  is_toppled: Bool,
}

Row is fields.Fields

pub view PieceList() {
  live rows = shown.lines.map(line => Row {
    number: line.number,
    straight: line.straight,
    detour: line.detour,
    pieces: line.sweep.pieces,
    start: line.sweep.start(),
    end: line.sweep.end(),
    outcome: line.outcome.sentence(),
    is_toppled: line.sweep.is_toppled(),
  })

  live columns = [
    data_table.column("number", "Line", width: 72),
    data_table.column("pieces", "Dominoes", width: 116),
    data_table.column("straight", "As drawn", width: 112),
    data_table.column("detour", "Detour", width: 96),
    data_table.column("start", "Falls", width: 164),
    data_table.column("outcome", "What happens", cell_class: "wrap"),
  ]

  live table = data_table.table(@rows, row => "{row.number}", @columns, is_paged: false)
  live tally = shown.design.tally()

  <section class="panel piece-list" aria-label="Counting out">
    <h2>"Counting out"</h2>
    <p class="sum">
      "{@tally.lines + @tally.detours} in lines + {@tally.spots} for pushes and joints + {@tally.towers} in towers = "
      <b>{words.dominoes(@tally.needed())}</b>
      ", set {saved.supplies.spacing_mm} mm apart."
    </p>
    <data_table.Table table={@table} label="Dominoes for each line" empty="There are no lines yet.">
      view cell(row, field) {
        match field {
          "number" => <Letter number={row.number}/>
          "pieces" => <b>"{row.pieces}"</b>
          "start" if not row.is_toppled => "Never"
          "start" => "{words.time(saved.supplies, row.start)} to {words.time(saved.supplies, row.end)}"
          "outcome" => <span class.stray={not row.is_toppled}>{row.outcome}</span>
          else => "{@table.cell_text(row, field)}"
        }
      }
    </data_table.Table>
  </section>
}
