// Every message of the week, to search, filter and sort.
import fields
import extra/data_table { DataTable, column }
import ../city/city { Customer }
import ../rules/clock { Minute, day_and_time, time_text }
import ../rules/message { Message, Outcome }
import ../session

data LogRow {
  came_in: Minute,
  order: Text,
  news: Text,
  customer: Text,
  network: Text,
  outcome: Text,
  sent: Text,
  receipt_at: Minute?,
  delay: Int?,
}

LogRow is fields.Fields

fn LogRow.new(message: Message, customer: Customer) -> LogRow {
  LogRow {
    came_in: message.update.created_at,
    order: "#{message.update.order}",
    news: message.update.stage.label,
    customer: customer.name,
    network: customer.carrier.label,
    outcome: message.outcome().label,
    sent: sends_text(message),
    receipt_at: if message.status is :confirmed(_, heard_at) { heard_at } else { none },
    delay: message.delay(),
  }
}

fn sends_text(message: Message) -> Text {
  var sends = List<Text>()
  if message.pushed_at is some(at) { sends.push("Push {time_text(at)}") }
  if message.texted_at is some(at) { sends.push("Text {time_text(at)}") }
  sends.join(", ")
}

pub view MessageLog() {
  live rows = session.messages.map(it => LogRow(it, session.city.customers[it.update.phone]))
  live columns = [
    column("came_in", "Came in", searchable: false),
    column("order", "Order"),
    column("news", "Update", filter: true),
    column("customer", "Customer"),
    column("network", "Network", filter: true),
    column("outcome", "Outcome", filter: true),
    column("sent", "Last sent", sortable: false),
    column("receipt_at", "Receipt back", searchable: false),
    column("delay", "Minutes to screen", searchable: false),
  ]
  live table =
    data_table.table(@rows, row => "{row.order} {row.news}", @columns, default_sort: "-came_in")

  <DataTable table={@table} label="Messages" style.max-height="60vh">
    view cell(row, field) {
      match field {
        "came_in" => "{day_and_time(row.came_in)}"
        "receipt_at" => "{row.receipt_at.map(at => day_and_time(at)) else ""}"
        "outcome" => <OutcomeName label={row.outcome}/>
        else => "{@table.cell_text(row, field)}"
      }
    }
  </DataTable>
}

view OutcomeName(label: Str) {
  if Outcome.all.first_where(it => it.label == label) is some(outcome) {
    <span class="toned tone-{outcome.name}">{label}</span>
  }
}
