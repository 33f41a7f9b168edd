// The numbered sets, each drawn as a tray with a slot for every figure.
import extra/data_table/pagination { Pagination }
import widgets/relative_time { RelativeTime }
import widgets/tabs
import ../../src/board { Holder, Shelf, Slot, Tray }
import ../../src/shop { Sale }
import ./toy { Portrait }

pub view SetBoard(sale: Sale) {
  var shelf = Shelf.open
  var page = 1
  live shown = Server.board.trays(sale.id, @shelf, @page)

  <section class="board stack">
    <h2>"Who has what"</h2>
    <tabs.Tabs
      id="shelf"
      aria-label="Sets"
      items={Shelf.all}
      selected={@shelf}
      on.select={(@shelf, @page) = (value, 1)}
    >
      view label(tab) {
        match tab {
          :open => "Open sets ({sale.open_sets})"
          :confirmed => "Confirmed ({sale.confirmed_sets})"
        }
      }
    </tabs.Tabs>
    <tabs.Panel id="shelf" class="stack">
      if @shown is some(shown) {
        if shown.trays.is_empty() {
          <p class="empty">
            if @shelf is :open {
              "No claims are waiting."
            } else {
              "No set has been confirmed yet."
            }
          </p>
        }
        for tray in shown.trays { <TrayCard tray={tray}/> }
        if shown.page_count > 1 {
          <Pagination page={shown.page} page_count={shown.page_count} on.change={@page = value}/>
        }
      }
    </tabs.Panel>
  </section>
}

view TrayCard(tray: Tray) {
  live gaps = tray.slots.count(slot => slot.held is none)

  <article class="card tray" id="set-{tray.number}">
    <div class="heading">
      <h3>"Set {tray.number}"</h3>
      if tray.confirmed_at is some(at) {
        <span class="badge success">"Confirmed"</span>
        <small class="muted"><RelativeTime at={at} is_past={true}/></small>
      } else if @gaps == 0 {
        <span class="badge success">"Full"</span>
      } else {
        <span class="badge warning">"Needs {@gaps}"</span>
      }
    </div>
    <Slots tray={tray}/>
  </article>
}

pub view Slots(tray: Tray) {
  <ul class="slots" style.max-width="{tray.slots.size * 6}rem">
    for slot in tray.slots key slot.character.id {
      <li class="slot" class.gap={slot.held is none} class.own={slot.held?.holder == :you}>
        <SlotContents slot={slot}/>
      </li>
    }
  </ul>
}

view SlotContents(slot: Slot) {
  live taker = slot.held.map(held => holder_name(held.holder)) else "No taker"

  <Portrait character={slot.character}/>
  <span class="name">{slot.character.name}</span>
  <span class="taker" class.studio={slot.held?.holder == :studio} title={@taker}>{@taker}</span>
}

fn holder_name(holder: Holder) -> Text {
  match holder {
    :you => "You"
    :studio => "Studio"
    :viewer(name) => name
  }
}
