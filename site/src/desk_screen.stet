// Where a host runs one listing's sale.
import calls { Seen }
import widgets/dialog
import widgets/toasts
import ../../share/direction
import ../../share/money { yuan }
import ../../src/board { Tray }
import ../../src/desk { Desk, Ready, Tally }
import ../../src/listings
import ../../src/sets
import ../../src/shop
import ./holdups { Holdups }
import ./layout { Shell }
import ./lineup { Lineup }
import ./progress { Progress }
import ./promotion_controls { RunningPromotions }
import ./sale_controls { SaleControls, StatusBadge }
import ./set_board { SetBoard, Slots }
import ./tie_controls { Ties }
import ./words

view DeskScreen(id: Text) at "/studio/listings/{id}" in Shell {
  live listing = await Server.listings.one(id)
  live sale = await Server.shop.sale(id)
  live desk = await Server.desk.one(id)

  <title>"Studio: {@sale.title}"</title>
  <main class="flow">
    <header>
      <hgroup>
        <h1>{@sale.title}</h1>
        <p>
          <StatusBadge status={@sale.status}/>" "<a href="/listings/{id}">"See it as viewers do"</a>
        </p>
      </hgroup>
      <SaleControls listing={@listing} full_sets={@sale.full_sets} held={@desk.takings.held}/>
    </header>
    if @sale.status is not :draft {
      if @desk.ready is some(ready) { <ReadySet ready={ready}/> }
      <div class="banner"><Progress sale={@sale}/></div>
      if @sale.status is not :ended { <Holdups sale={@sale}/> }
      <RunningPromotions sale={@sale}/>
      <section><h2>"Takings"</h2><Totals desk={@desk}/></section>
    }
    <Ties sale={@sale}/>
    if @sale.status is not :draft { <SetBoard sale={@sale} is_studio={true}/> }
    <Lineup sale={@sale}/>
  </main>
}

view ReadySet(ready: Ready) {
  fn confirm() {
    // allow(unchecked-edit): The set fills as she watches, so this keeps the takers as she pressed.
    (seen, number) = (Seen.of(ready.next), ready.next.number)
    holding = match ready.held.figures {
      0 => ""
      1 => " {words.worth(ready.held)}, will be held until its tied figure is confirmed."
      else => " {words.worth(ready.held)}, will be held until their tied figures are confirmed."
    }

    terms =
      "Its takers will owe {yuan(ready.owed)}, and can't withdraw.{holding} This can't be undone."

    // She's asked again if one of them is disabled while she decides.
    var warned_of = warnings(ready.tray)
    loop {
      detail = "{warned_of.join(" ")} {terms}".trim()
      is_sure = await dialog.confirm("Confirm set {number}?", detail, accept: "Confirm and open it")
      if not is_sure { return }
      latest = (await Server.desk.one(ready.next.listing_id)).ready else break
      if latest.next != ready.next or warnings(latest.tray).all(it => warned_of.has(it)) { break }
      warned_of = warnings(latest.tray)
    }

    await Server.sets.confirm(seen)
    toasts.show("Set {number} is confirmed. Open the box!", kind: :success)
  }

  <div class="card stack ready">
    <div class="row">
      <h2>"Set {ready.next.number} is full"</h2>
      <span class="muted">"{yuan(ready.owed)} from viewers"</span>
      <button class="primary end" on.click={await confirm()}>
        "Confirm set {ready.next.number}"
      </button>
    </div>
    <Slots tray={ready.tray}/>
  </div>
}

// A sentence for each taker who is disabled.
fn warnings(tray: Tray) -> List<Text> {
  var found = List<Text>()
  for slot in tray.slots {
    (some(:viewer(name)), some(buyer)) = (slot.occupant?.taker, slot.occupant?.buyer) else continue
    warning = "@{direction.isolated(name)} ({buyer.code}) is disabled, and can't sign in to see their order."
    if buyer.is_disabled and not found.has(warning) { found.push(warning) }
  }

  found
}

view Totals(desk: Desk) {
  <dl class="stats">
    <Total label="Sold" tally={desk.takings.sold}/>
    <Total label="Written off" tally={desk.takings.written_off}/>
    <Total label="Waiting in open sets" tally={desk.waiting}/>
    <Total label="Held" tally={desk.takings.held}/>
    <Total label="Kept by the studio" tally={desk.takings.kept}/>
  </dl>
}

view Total(label: Str, tally: Tally) {
  <div>
    <dt>{label}</dt>
    <dd>{yuan(tally.value)}</dd>
    <dd>{tally.figures.with_noun("figure", "figures")}</dd>
  </div>
}
