// The host's table of orders, with a tab for each stage.
import calls { Seen }
import locale
import extra/data_table { Query }
import widgets/tabs
import widgets/toasts
import ../../share/money { yuan }
import ../../src/packing { OrderRow }
import ../../src/state { Stage }
import ./address_card { AddressLines }
import ./layout { Shell }
import ./order_ticks { PageCheckbox, RowCheckbox, ticked_orders }
import ./typed { Typed }

view OrdersScreen(edit stage: Stage = :to_pay) at "/orders" in Shell {
  live counts = await Server.packing.counts()

  <title>"Orders"</title>
  <main class="flow">
    <hgroup>
      <h1>"Orders"</h1>
      <p>
        "Each is what one viewer gets from one confirmed set, with any partner that was held for it."
      </p>
    </hgroup>
    <tabs.Tabs
      id="stages"
      aria-label="Stages"
      items={Stage.all}
      selected={@stage}
      on.select={@stage = value}
    >
      view label(tab) {
        "{stage_name(tab)} ({@counts.first_where(it => it.stage == tab)?.count else 0})"
      }
    </tabs.Tabs>
    <tabs.Panel id="stages"><OrderTable stage={@stage} key={@stage}/></tabs.Panel>
  </main>
}

table stage_name(stage: Stage) -> Str {
  :to_pay      => "To pay"
  :to_send     => "To send"
  :sent        => "Sent"
  :written_off => "Written off"
}

// The buttons for the orders at a stage, and where each takes them.
fn moves(stage: Stage) -> List<(Text, Stage)> {
  match stage {
    :to_pay => [("Mark paid", :to_send), ("Write off", :written_off)]
    :to_send => [("Mark sent", :sent), ("Mark unpaid", :to_pay)]
    :sent => [("Mark unsent", :to_send)]
    :written_off => [("Bring back", :to_pay)]
  }
}

fn columns(stage: Stage) -> List<data_table.Column> {
  var shown: List<data_table.Column> = [
    data_table.column("tick", "Tick", cell_class: "table-select", has_data: false),
    data_table.column("buyer", "Buyer"),
    data_table.column("figures", "Figures", sortable: false, cell_class: "wrap"),
  ]

  if stage is :to_send | :sent {
    shown.push(data_table.column("address", "Address", sortable: false, cell_class: "wrap"))
  }

  if stage is not :to_send { shown.push(data_table.column("confirmed_at", "Confirmed")) }
  shown.push(data_table.column("total", "Total", numeric: true))
  shown
}

view OrderTable(stage: Stage) {
  var query = Query {}
  live found = Server.packing.list(stage, @query)
  live table = data_table.table(
    @found?.rows,
    order_ticks.id_of,
    columns(stage),
    @query,
    default_sort: "buyer",
    server_total: @found?.total else 0,
    on.query: @query = value,
  )

  live ticks = ticked_orders(@table.page.map(row => (copy row.id, copy row.record)))

  <div class="orders stack">
    <div class="row">
      <data_table.Search table={@table} label="Search orders"/>
      <TickedSummary ticks={@ticks}/>
      <MarkButtons stage={stage} ticks={@ticks}/>
    </div>
    <data_table.Table table={@table} label="Orders" empty="There are no orders here.">
      view header(index, column) {
        if column.field == "tick" {
          <th class="table-select" scope="col"><PageCheckbox ticks={@ticks}/></th>
        } else {
          <data_table.Header table={@table} index={index} column={column}/>
        }
      }
      view cell(row, field) {
        if field == "tick" {
          <RowCheckbox ticks={@ticks} row={row}/>
        } else {
          <Cell row={row} field={field}/>
        }
      }
    </data_table.Table>
    <data_table.Footer table={@table}/>
  </div>
}

view TickedSummary(ticks: ticked_orders) {
  live count = ticks.rows.size

  <output class="end muted">
    if @count == 0 {
      "Tick orders to mark them"
    } else {
      "{@count} ticked, for {yuan(ticks.rows.sum(row => row.total))}"
      if @count > ticks.in_view { " · {@count - ticks.in_view} not shown" }
    }
  </output>
}

view MarkButtons(stage: Stage, ticks: ticked_orders) {
  // The ticks are cleared first, so that a refused order is ticked afresh as it is now.
  fn mark(next: Stage) {
    rows = copy ticks.rows
    ticks.clear()

    // allow(unchecked-edit): These are the rows as they were when she ticked them.
    await Server.packing.mark(Seen.of(rows), next)
    toasts.show(
      "Moved {rows.size.with_noun("order", "orders")} to “{stage_name(next)}”.",
      kind: :success,
    )
  }

  for i, (label, next) in moves(stage) key i {
    <button
      class.primary={(stage, next) is (:to_pay, :to_send) | (:to_send, :sent)}
      disabled={ticks.rows.is_empty()}
      on.click={await mark(next)}
    >
      {label}
    </button>
  }
  <button class="ghost" disabled={ticks.rows.is_empty()} on.click={ticks.clear()}>
    "Clear ticks"
  </button>
}

view Cell(row: OrderRow, field: Str) {
  match field {
    "buyer" => <span class="buyer">
      <b><Typed text={row.buyer}/></b>" "<small class="muted">{row.buyer_code}</small>
    </span>
    "figures" => <div class="figures">
      <p>{row.figures}</p><small class="muted">"{row.title}, set {row.set}"</small>
    </div>
    "address" => if row.address is some(address) {
      <p class="address"><AddressLines address={address}/></p>
    } else if row.stage is :sent {
      <span class="muted">"Its address wasn't recorded."</span>
    } else {
      <span class="badge warning">"No address yet"</span>
    }
    "confirmed_at" => "{locale.date_time(row.confirmed_at)}"
    else => <b class="total">{yuan(row.total)}</b>
  }
}
