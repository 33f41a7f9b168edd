// The orders that the host has ticked, and the checkboxes that she ticks them with. The table's own
// selection would drop each row that leaves its page, so they're kept here.
import extra/data_table/selection
import ../../share/direction
import ../../src/packing { OrderRow }

pub fn id_of(row: OrderRow) -> Text { "{row.listing_id}/{row.set}/{row.viewer_id}" }

// `page` has the rows that the table is showing, each with its id.
pub helper ticked_orders(page: List<(Text, OrderRow)>) {
  var ticks = selection.empty<OrderRow>()

  // These are as they were when she ticked them.
  pub live rows = @ticks.picked.values()
  pub live in_view = page.count(((id, _)) => @ticks.picked.has(id))
  pub live is_whole_page = 0 < @in_view == page.size

  pub fn has(row: OrderRow) -> Bool { @ticks.picked.has(id_of(row)) }

  pub fn click(row: OrderRow, extend: Bool) {
    id = id_of(row)
    @ticks.click(page, page.find_where(it => it.0 == id) else return, extend)
  }

  pub fn set_page(is_ticked: Bool) { @ticks.set(page, is_ticked) }

  pub fn clear() { @ticks = selection.empty() }
}

pub view PageCheckbox(ticks: ticked_orders) {
  <input
    type="checkbox"
    aria-label="Select all rows shown"
    checked={ticks.is_whole_page}
    indeterminate={ticks.in_view > 0 and not ticks.is_whole_page}
    on.change={ticks.set_page(checked)}
  />
}

pub view RowCheckbox(ticks: ticked_orders, row: OrderRow) {
  <input
    type="checkbox"
    aria-label="Select {direction.plain(row.buyer)}"
    checked={ticks.has(row)}
    on.click={ticks.click(row, event.shift)}
  />
}
