// Where a host runs one listing's sale.
import calls { Seen }
import widgets/dialog
import widgets/toasts
import ../../share/money { yuan }
import ../../src/desk { Desk, Ready, Tally }
import ../../src/listings
import ../../src/sets
import ../../src/shop
import ./holdups { Holdups }
import ./layout { Shell }
import ./lineup { Lineup }
import ./progress { Progress }
import ./promotion_controls { RunningPromotions }
import ./sale_controls { SaleControls, StatusBadge }
import ./set_board { SetBoard, Slots }

view DeskScreen(id: Text) at "/studio/listings/{id}" in Shell {
  live listing = await Server.listings.one(id)
  live sale = await Server.shop.sale(id)
  live desk = await Server.desk.one(id)

  <title>"Studio: {@sale.title}"</title>
  <main class="flow">
    <header>
      <hgroup>
        <h1>{@sale.title}</h1>
        <p>
          <StatusBadge status={@sale.status}/>" "<a href="/listings/{id}">"See it as viewers do"</a>
        </p>
      </hgroup>
      <SaleControls listing={@listing} full_sets={@sale.full_sets}/>
    </header>
    if @sale.status is not :draft {
      if @desk.ready is some(ready) { <ReadySet ready={ready}/> }
      <div class="banner"><Progress sale={@sale}/></div>
      if @sale.status is not :ended { <Holdups sale={@sale}/> }
      <RunningPromotions sale={@sale}/>
      <section><h2>"Takings"</h2><Totals desk={@desk}/></section>
      <SetBoard sale={@sale} is_studio={true}/>
    }
    <Lineup sale={@sale}/>
  </main>
}

view ReadySet(ready: Ready) {
  fn confirm() {
    // allow(unchecked-edit): The set fills as she watches, so this keeps the takers as she pressed.
    (seen, number) = (Seen.of(ready.next), ready.next.number)
    detail = "Its takers will owe {yuan(ready.takings)}, and can't withdraw. This can't be undone."
    if await dialog.confirm("Confirm set {number}?", detail, accept: "Confirm and open it") {
      await Server.sets.confirm(seen)
      toasts.show("Set {number} is confirmed. Open the box!", kind: :success)
    }
  }

  <div class="card stack ready">
    <div class="row">
      <h2>"Set {ready.next.number} is full"</h2>
      <span class="takings muted">"{yuan(ready.takings)} from viewers"</span>
      <button class="primary end" on.click={await confirm()}>
        "Confirm set {ready.next.number}"
      </button>
    </div>
    <Slots tray={ready.tray}/>
  </div>
}

view Totals(desk: Desk) {
  <dl class="stats">
    <Total label="Sold" tally={desk.takings.sold}/>
    <Total label="Written off" tally={desk.takings.written_off}/>
    <Total label="Waiting in open sets" tally={desk.waiting}/>
    <Total label="Kept by the studio" tally={desk.takings.kept}/>
  </dl>
}

view Total(label: Str, tally: Tally) {
  <div>
    <dt>{label}</dt>
    <dd>{yuan(tally.value)}</dd>
    <dd>{tally.figures.with_noun("figure", "figures")}</dd>
  </div>
}
