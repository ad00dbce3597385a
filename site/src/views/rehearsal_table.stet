// The real week so far, above its rehearsals at each budget.
import fields
import extra/data_table { column }
import ../session
import ../simulation/rehearsal { Rehearsal, limits_to_rehearse }
import ../simulation/scorecard { Scorecard }
import ./marks { naira, percent_text }

// The real week's row has no `daily_limit`.
data ScoreRow {
  daily_limit: Size?,
  title: Text,
  in_time: Text,
  urgent: Text,
  spent: Text,
  wasted: Text,
  unannounced: Text,
}

ScoreRow is fields.Fields

const pending = "…"

fn ScoreRow.new(daily_limit: Size?, card: Scorecard?) -> ScoreRow {
  ScoreRow {
    daily_limit,
    title: daily_limit.map(limit => "{naira(limit)} a day") else "What happened",
    in_time: card.map(it => percent_text(it.all)) else pending,
    urgent: card.map(it => percent_text(it.urgent)) else pending,
    spent: card.map(it => naira(it.spent)) else pending,
    wasted: card.map(it => naira(it.wasted)) else pending,
    unannounced: card.map(it => "{it.unannounced}") else pending,
  }
}

// A budget that isn't among `rehearsals` keeps its row, with no figures yet. `reaching` is the
// budget to mark for the target, and `on.use` is sent the chosen row's.
pub view RehearsalTable(rehearsals: List<Rehearsal>, reaching: Size?, on.use: Size) {
  live happened = ScoreRow(none, Scorecard(session.week.console().outbox))
  live rows = [@happened] + limits_to_rehearse(session.daily_limit)
    .map(limit => ScoreRow(limit, rehearsals.first_where(it => it.daily_limit == limit)?.card))
  live columns = [
    column("title", "Week so far", sortable: false, cell_class: "wrap"),
    column("in_time", "In time", sortable: false, numeric: true),
    column("urgent", "Urgent in time", sortable: false, numeric: true),
    column("spent", "Spent", sortable: false, numeric: true),
    column("wasted", "Wasted", sortable: false, numeric: true),
    column("unannounced", "Unannounced", sortable: false, numeric: true),
    data_table.actions_column("Put in force", width: 104),
  ]
  live table = data_table.table(@rows, row => row.title, @columns)

  <data_table.Table table={@table} label="What happened, and the rehearsals">
    view cell(row, field) {
      match field {
        "title" => <Title
          row={row}
          is_on_target={reaching is not none and row.daily_limit == reaching}
        />
        "actions" => if row.daily_limit is some(limit) {
          <button class="small" aria-label="Use this: {row.title}" on.click={on.use(limit)}>
            "Use this"
          </button>
        }
        else => <span class="figure">{@table.cell_text(row, field)}</span>
      }
    }
  </data_table.Table>
  <p class="hint">
    "Wasted is the cost of texts whose update is no longer waiting, and wasn't in time by text. "
    "Unannounced orders were delivered with neither urgent update in time."
  </p>
}

view Title(row: ScoreRow, is_on_target: Bool) {
  <b>{row.title}</b>
  if row.daily_limit == session.daily_limit { " " <span class="badge mine">"Your budget"</span> }
  if is_on_target {
    " " <span class="badge success on-target">"Lowest on target"</span>
  }
}
