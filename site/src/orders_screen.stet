// The host's table of orders, with a tab for each stage.
import calls { Seen }
import locale
import extra/data_table { Query }
import extra/data_table/selection
import widgets/tabs
import widgets/toasts
import ../../share/direction
import ../../share/money { yuan }
import ../../src/packing { OrderRow }
import ../../src/state { Stage }
import ./address_card { AddressLines }
import ./layout { Shell }
import ./typed { Typed }

view OrdersScreen(edit stage: Stage = :to_pay) at "/orders" in Shell {
  live counts = await Server.packing.counts()

  <title>"Orders"</title>
  <main class="flow">
    <hgroup>
      <h1>"Orders"</h1>
      <p>
        "Each is what one viewer gets from one confirmed set, with any partner that was held for it."
      </p>
    </hgroup>
    <tabs.Tabs
      id="stages"
      aria-label="Stages"
      items={Stage.all}
      selected={@stage}
      on.select={@stage = value}
    >
      view label(tab) {
        "{stage_name(tab)} ({@counts.first_where(it => it.stage == tab)?.count else 0})"
      }
    </tabs.Tabs>
    <tabs.Panel id="stages"><OrderTable stage={@stage} key={@stage}/></tabs.Panel>
  </main>
}

table stage_name(stage: Stage) -> Str {
  :to_pay      => "To pay"
  :to_send     => "To send"
  :sent        => "Sent"
  :written_off => "Written off"
}

// The buttons for the orders at a stage, and where each takes them.
fn moves(stage: Stage) -> List<(Text, Stage)> {
  match stage {
    :to_pay => [("Mark paid", :to_send), ("Write off", :written_off)]
    :to_send => [("Mark sent", :sent), ("Mark unpaid", :to_pay)]
    :sent => [("Mark unsent", :to_send)]
    :written_off => [("Bring back", :to_pay)]
  }
}

fn columns(stage: Stage) -> List<data_table.Column> {
  var shown: List<data_table.Column> = [
    data_table.column("tick", "Tick", cell_class: "table-select", has_data: false),
    data_table.column("buyer", "Buyer"),
    data_table.column("figures", "Figures", sortable: false, cell_class: "wrap"),
  ]

  if stage is :to_send | :sent {
    shown.push(data_table.column("address", "Address", sortable: false, cell_class: "wrap"))
  }

  if stage is not :to_send { shown.push(data_table.column("confirmed_at", "Confirmed")) }
  shown.push(data_table.column("total", "Total", numeric: true))
  shown
}

fn id_of(row: OrderRow) -> Text { "{row.listing_id}/{row.set}/{row.viewer_id}" }

view OrderTable(stage: Stage) {
  var query = Query {}
  live found = Server.packing.list(stage, @query)
  live table = data_table.table(
    @found?.rows,
    id_of,
    columns(stage),
    @query,
    default_sort: "buyer",
    server_total: @found?.total else 0,
    on.query: @query = value,
  )

  // The table's own selection would drop each row that leaves its page, so the ticks are kept here.
  var ticks = selection.empty<OrderRow>()
  live ticked = @ticks.picked.values()
  live shown = @table.page.map(row => (copy row.id, copy row.record))
  live ticked_in_view = @shown.count(((id, _)) => @ticks.picked.has(id))

  fn tick(id: Str, extend: Bool) {
    @ticks.click(@shown, @shown.find_where(it => it.0 == id) else return, extend)
  }

  // The ticks are cleared first, so that a refused order is ticked afresh as it is now.
  fn mark(next: Stage) {
    rows = copy @ticked
    @ticks = selection.empty()

    // allow(unchecked-edit): These are the rows as they were when she ticked them.
    await Server.packing.mark(Seen.of(rows), next)
    toasts.show(
      "Moved {rows.size.with_noun("order", "orders")} to “{stage_name(next)}”.",
      kind: :success,
    )
  }

  <div class="orders stack">
    <div class="row">
      <data_table.Search table={@table} label="Search orders"/>
      <output class="end muted">
        if @ticked.is_empty() {
          "Tick orders to mark them"
        } else {
          "{@ticked.size} ticked, for {yuan(@ticked.sum(row => row.total))}"
          if @ticked.size > @ticked_in_view { " · {@ticked.size - @ticked_in_view} not shown" }
        }
      </output>
      for i, (label, next) in moves(stage) key i {
        <button
          class.primary={(stage, next) is (:to_pay, :to_send) | (:to_send, :sent)}
          disabled={@ticked.is_empty()}
          on.click={await mark(next)}
        >
          {label}
        </button>
      }
      <button class="ghost" disabled={@ticked.is_empty()} on.click={@ticks = selection.empty()}>
        "Clear ticks"
      </button>
    </div>
    <data_table.Table table={@table} label="Orders" empty="There are no orders here.">
      view header(index, column) {
        if column.field == "tick" {
          <th class="table-select" scope="col">
            <input
              type="checkbox"
              aria-label="Select all rows shown"
              checked={0 < @ticked_in_view == @shown.size}
              indeterminate={0 < @ticked_in_view < @shown.size}
              on.change={@ticks.set(@shown, checked)}
            />
          </th>
        } else {
          <data_table.Header table={@table} index={index} column={column}/>
        }
      }
      view cell(row, field) {
        if field == "tick" {
          <input
            type="checkbox"
            aria-label="Select {direction.plain(row.buyer)}"
            checked={@ticks.picked.has(id_of(row))}
            on.click={tick(id_of(row), event.shift)}
          />
        } else {
          <Cell row={row} field={field}/>
        }
      }
    </data_table.Table>
    <data_table.Footer table={@table}/>
  </div>
}

view Cell(row: OrderRow, field: Str) {
  match field {
    "buyer" => <span class="buyer">
      <b><Typed text={row.buyer}/></b>" "<small class="muted">{row.buyer_code}</small>
    </span>
    "figures" => <div class="figures">
      <p>{row.figures}</p><small class="muted">"{row.title}, set {row.set}"</small>
    </div>
    "address" => if row.address is some(address) {
      <p class="address"><AddressLines address={address}/></p>
    } else if row.stage is :sent {
      <span class="muted">"Its address wasn't recorded."</span>
    } else {
      <span class="badge warning">"No address yet"</span>
    }
    "confirmed_at" => "{locale.date_time(row.confirmed_at)}"
    else => <b class="total">{yuan(row.total)}</b>
  }
}
