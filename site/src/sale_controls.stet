// The host's buttons for starting and stopping a sale.
import calls
import icons { Icon }
import router
import widgets/dialog
import ../../share/catalog { Status }
import ../../src/desk { Tally }
import ../../src/listings { Listed }
import ../../src/releases
import ../../src/shop
import ./words

pub view StatusBadge(status: Status) {
  match status {
    :draft => <span class="badge">"Draft"</span>
    :open => <span class="badge success">"On sale"</span>
    :paused => <span class="badge warning">"Paused"</span>
    :ended => <span class="badge">"Ended"</span>
  }
}

pub view SaleControls(listing: Listed, full_sets: Int, held: Tally) {
  live decision = calls.deciding_on(listing)

  fn start_sale() {
    detail = "Once it's on sale, you can change the prices but not the characters."
    if await dialog.confirm(
      "Put {listing.details.title} on sale?",
      detail,
      accept: "Start the sale",
    ) {
      await Server.listings.open(@decision.seen)
    }
  }

  // She's asked again if the studio would keep more by the time that she answers.
  fn end_sale() {
    var warned_of = full_sets, kept = copy held
    loop {
      detail = end_of_sale_terms(warned_of, kept)
      is_sure = await dialog.confirm(
        "End this sale?",
        detail,
        accept: "Release and end",
        is_destructive: true,
      )
      if not is_sure { return }
      await Server.releases.end_sale(@decision.seen, warned_of, kept) catch refusal {
        if refusal.code != "keeps_more" { fail refusal }
        warned_of = (await Server.shop.sale(listing.id)).full_sets
        kept = (await Server.desk.one(listing.id)).takings.held
        continue
      }

      return
    }
  }

  fn delete() {
    if await dialog.confirm("Delete this draft?", accept: "Delete it", is_destructive: true) {
      await Server.listings.delete(@decision.seen)
      router.replace("/studio")
    }
  }

  <div class="row">
    <a class="button ghost" href="/studio/listings/{listing.id}/edit">
      <Icon name={icons.pencil}/>"Edit"
    </a>
    if listing.status is :open | :paused {
      <button class="ghost" on.click={await end_sale()}>
        <Icon name={icons.circle_stop}/>"End sale"
      </button>
    }
    match listing.status {
      :draft => {
        <button class="ghost" on.click={await delete()}><Icon name={icons.trash}/>"Delete"</button>
        <button class="primary" on.click={await start_sale()}>"Put on sale"</button>
      }
      :open => <button on.click={await Server.listings.pause(@decision.seen)}>
        <Icon name={icons.pause}/>"Pause claims"
      </button>
      :paused | :ended => <button on.click={await Server.listings.open(@decision.seen)}>
        <Icon name={icons.play}/>"Take claims again"
      </button>
    }
  </div>
}

fn end_of_sale_terms(full_sets: Int, kept: Tally) -> Text {
  warning = if full_sets > 0 {
    ", including {full_sets.with_noun("full set", "full sets")}"
  } else {
    ""
  }

  keeping = if kept.figures > 0 {
    " The studio will keep {words.worth(kept)}, that it's holding for them."
  } else {
    ""
  }

  "Every claim that isn't confirmed will be released{warning}.{keeping} Their viewers will be told."
}
