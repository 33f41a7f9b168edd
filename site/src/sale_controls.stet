// The host's buttons for starting and stopping a sale.
import calls
import icons { Icon }
import router
import widgets/dialog
import ../../share/catalog { Status }
import ../../src/listings { Listed }
import ../../src/releases

pub view StatusBadge(status: Status) {
  match status {
    :draft => <span class="badge">"Draft"</span>
    :open => <span class="badge success">"On sale"</span>
    :paused => <span class="badge warning">"Paused"</span>
    :ended => <span class="badge">"Ended"</span>
  }
}

pub view SaleControls(listing: Listed, full_sets: Int) {
  live decision = calls.deciding_on(listing)

  fn start_sale() {
    detail = "Once it's on sale, you can change the prices but not the characters."
    if await dialog.confirm(
      "Put {listing.details.title} on sale?",
      detail,
      accept: "Start the sale",
    ) {
      await Server.listings.open(@decision.seen)
    }
  }

  fn end_sale() {
    warned_of = full_sets
    warning = if warned_of > 0 {
      ", including {warned_of.with_noun("full set", "full sets")}"
    } else {
      ""
    }

    detail =
      "Every claim that isn't confirmed will be released{warning}. Their viewers will be told."
    if await dialog.confirm(
      "End this sale?",
      detail,
      accept: "Release and end",
      is_destructive: true,
    ) {
      await Server.releases.end_sale(@decision.seen, warned_of)
    }
  }

  fn delete() {
    if await dialog.confirm("Delete this draft?", accept: "Delete it", is_destructive: true) {
      await Server.listings.delete(@decision.seen)
      router.replace("/studio")
    }
  }

  <div class="row">
    <a class="button ghost" href="/studio/listings/{listing.id}/edit">
      <Icon name={icons.pencil}/>"Edit"
    </a>
    if listing.status is :open | :paused {
      <button class="ghost" on.click={await end_sale()}>
        <Icon name={icons.circle_stop}/>"End sale"
      </button>
    }
    match listing.status {
      :draft => {
        <button class="ghost" on.click={await delete()}><Icon name={icons.trash}/>"Delete"</button>
        <button class="primary" on.click={await start_sale()}>"Put on sale"</button>
      }
      :open => <button on.click={await Server.listings.pause(@decision.seen)}>
        <Icon name={icons.pause}/>"Pause claims"
      </button>
      :paused | :ended => <button on.click={await Server.listings.open(@decision.seen)}>
        <Icon name={icons.play}/>"Take claims again"
      </button>
    }
  </div>
}
