// The numbered sets, each drawn as a tray with a slot for every figure.
import icons { Icon }
import extra/data_table/pagination { Pagination }
import widgets/dialog
import widgets/relative_time { RelativeTime }
import widgets/tabs
import ../../share/direction
import ../../src/board { Occupant, Shelf, ShownTaker, Slot, Tray, TrayPage }
import ../../src/desk { Tally }
import ../../src/releases
import ../../src/shop { Sale }
import ./halves
import ./toy { Portrait }
import ./words

pub view SetBoard(sale: Sale, is_studio: Bool = false) {
  var shelf = Shelf.open
  var page = 1

  <section class="board stack">
    <h2>"Who has what"</h2>
    <tabs.Tabs
      id="shelf"
      aria-label="Sets"
      items={Shelf.all}
      selected={@shelf}
      on.select={(@shelf, @page) = (value, 1)}
    >
      view label(tab) {
        match tab {
          :open => "Open sets ({sale.open_sets})"
          :confirmed => "Confirmed ({sale.confirmed_sets})"
        }
      }
    </tabs.Tabs>
    <tabs.Panel id="shelf" class="stack">
      if is_studio {
        <StudioTrays id={sale.id} shelf={@shelf} page={edit @page}/>
      } else {
        <ViewerTrays id={sale.id} shelf={@shelf} page={edit @page}/>
      }
    </tabs.Panel>
  </section>
}

view ViewerTrays(id: Text, shelf: Shelf, edit page: Int) {
  live found = Server.board.trays(id, shelf, @page)

  if @found is some(shown) {
    <Trays shown={shown} shelf={shelf} on.turn={@page = value}/>
  }
}

view StudioTrays(id: Text, shelf: Shelf, edit page: Int) {
  live found = Server.desk.trays(id, shelf, @page)

  // `slot` is as it was when she pressed, though another claim may move into its place meanwhile.
  // She's asked again if the claim's partner has been held by the time that she answers, and it
  // may be another partner by then.
  fn release(take slot: Slot) {
    var occupant = slot.occupant else return
    loop {
      kept = match halves.held(occupant.other_half) {
        none => Tally {}
        some((_, price)) => Tally { figures: 1, value: price }
      }

      (question, detail, accept) = release_question(slot.character.name, occupant, kept)
      is_sure = await dialog.confirm(question, detail, accept: accept, is_destructive: true)
      if not is_sure { return }
      await Server.releases.release(id, occupant.ticket, kept) catch refusal {
        if refusal.code != "keeps_more" { fail refusal }
        occupant.other_half = await Server.desk.other_half(id, occupant.ticket)
        continue
      }

      return
    }
  }

  if @found is some(shown) {
    <Trays
      shown={shown}
      shelf={shelf}
      may_release={shelf is :open}
      on.turn={@page = value}
      on.release={await release(value)}
    />
  }
}

// Returns the question, its detail, and the words on the button that accepts.
fn release_question(name: Str, occupant: Occupant, kept: Tally) -> (Text, Text, Text) {
  who = occupant.buyer.map(buyer => "The claim has the buyer code {buyer.code}. ") else ""
  question = "Release {whose(occupant.taker)} claim on {name}?"
  terms = "The claims behind it will move forward, and it can't be put back."
  match occupant.other_half {
    some(other) if kept.figures > 0 => {
      keeping =
        "Its partner, {other.character.name}, is held, so the studio will keep {words.worth(kept)}."
      (question, "{who}{keeping} {terms}", "Release it")
    }
    some(other) if other.standing is :waiting(_) => (
      "Release {whose(occupant.taker)} claims on both {name} and {other.character.name}?",
      "{who}They're a pair. The claims behind them will move forward, and they can't be put back.",
      "Release both",
    )
    else => (question, "{who}{terms}", "Release it")
  }
}

view Trays(
  shown: TrayPage,
  shelf: Shelf,
  may_release: Bool = false,
  on.turn: Int,
  on.release: Slot,
) {
  if shown.trays.is_empty() {
    <p class="empty">
      if shelf is :open { "No claims are waiting." } else { "No set has been confirmed yet." }
    </p>
  }
  for tray in shown.trays {
    <TrayCard tray={tray} may_release={may_release} on.release={await on.release(value)}/>
  }
  if shown.page_count > 1 {
    <Pagination page={shown.page} page_count={shown.page_count} on.change={on.turn(value)}/>
  }
}

view TrayCard(tray: Tray, may_release: Bool, on.release: Slot) {
  live gaps = tray.slots.count(slot => slot.occupant is none)

  <article class="card tray" id="set-{tray.number}">
    <div class="heading">
      <h3>"Set {tray.number}"</h3>
      if tray.confirmed_at is some(at) {
        <span class="badge success">"Confirmed"</span>
        <small class="muted"><RelativeTime at={at} is_past={true}/></small>
      } else if @gaps == 0 {
        <span class="badge success">"Full"</span>
      } else {
        <span class="badge warning">"Needs {@gaps}"</span>
      }
    </div>
    <Slots tray={tray} may_release={may_release} on.release={await on.release(value)}/>
  </article>
}

pub view Slots(tray: Tray, may_release: Bool = false, on.release: Slot) {
  <ul class="slots" style.max-width="{tray.slots.size * 6}rem">
    for slot in tray.slots key slot.character.id {
      <li class="slot" class.gap={slot.occupant is none} class.own={slot.occupant?.taker == :you}>
        <SlotContents slot={slot} is_confirmed={tray.confirmed_at is not none}/>
        if may_release and slot.occupant is not none {
          <button
            class="plain release"
            aria-label="Release {slot.character.name} from set {tray.number}"
            on.click={await on.release(slot)}
          >
            <Icon name={icons.x}/>
          </button>
        }
      </li>
    }
  </ul>
}

view SlotContents(slot: Slot, is_confirmed: Bool) {
  live taker = taker_label(slot.occupant?.taker)

  <Portrait character={slot.character}/>
  <span class="name">{slot.character.name}</span>
  <bdi class="taker" class.studio={slot.occupant?.taker == :studio} title={@taker}>{@taker}</bdi>
  if slot.occupant?.buyer is some(buyer) {
    <span class="code">{buyer.code}</span>
    if buyer.is_disabled { <span class="badge danger">"Disabled"</span> }
  }
  if slot.occupant?.other_half is some(other) {
    <span class="other-half">{halves.whereabouts(other)}</span>
    if is_confirmed and other.part is :tied {
      match other.standing {
        :waiting(_) => <span class="badge warning">"Held"</span>
        :released => <span class="badge">"Kept"</span>
        :confirmed(_, _) => {}
      }
    }
  }
}

fn whose(taker: ShownTaker) -> Text {
  match taker {
    :you => "your"
    :studio => "the studio's"
    :viewer(name) => "@{direction.isolated(name)}'s"
  }
}

// Every name gets the mark, since there's no listing the ways to spell something like "You".
fn taker_label(taker: ShownTaker?) -> Text {
  match taker {
    none => "No taker"
    some(:you) => "You"
    some(:studio) => "Studio"
    some(:viewer(name)) => "@{direction.plain(name)}"
  }
}

// Whatever a viewer is called, they aren't taken for the reader, the studio or a gap.
claim every name: Text {
  taker_label(:viewer(name)) != taker_label(:you)
    and taker_label(:viewer(name)) != taker_label(:studio)
    and taker_label(:viewer(name)) != taker_label(none)
}

claim every name: Text {
  whose(:viewer(name)) != whose(:you) and whose(:viewer(name)) != whose(:studio)
}
