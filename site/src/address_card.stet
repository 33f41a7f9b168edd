// A viewer's delivery address, and the form that changes it.
import calls { Edit }
import editing { Draft }
import ../../src/addresses
import ../../src/state { Address }
import ./layout { Field }
import ./typed { Typed }

pub view AddressCard(address: Address?) {
  var is_editing = false

  <aside class="card stack">
    <h2>"Delivery address"</h2>
    if @is_editing {
      <AddressForm address={address} on.close={@is_editing = false}/>
    } else if address is some(saved) {
      <address>
        <b><Typed text={saved.recipient}/></b>
        <span><Typed text={saved.phone}/></span>
        <span><StreetLines street={saved.street}/></span>
      </address>
      <button on.click={@is_editing = true}>"Change address"</button>
    } else {
      <p class="muted">"The studio can't send your figures until you give one."</p>
      <button class="primary" on.click={@is_editing = true}>"Add an address"</button>
    }
    <small class="muted">"Only you and the hosts can see this."</small>
  </aside>
}

pub view AddressLines(address: Address) {
  <Typed text={address.recipient}/>", "<Typed text={address.phone}/>"\n"
  <StreetLines street={address.street}/>
}

view StreetLines(street: Str) {
  for i, line in street.lines() key i {
    if i > 0 { "\n" }
    <Typed text={line}/>
  }
}

view AddressForm(address: Address?, on.close) {
  var draft = Draft.of(address)

  fn remove() {
    _ = await Server.addresses.save(Edit.of(address, none))
    on.close()
  }

  <form
    edits={edit @draft}
    key={1}
    data-never-store=""
    on.submit={
      await Server.addresses.save(form)
      on.close()
    }
  >
    <Field label="Recipient" value={edit @draft.recipient} autocomplete="name" required autofocus/>
    <Field label="Phone" type="tel" value={edit @draft.phone} autocomplete="tel" required/>
    <div>
      <label>
        "Address"
        <textarea value={edit @draft.street} autocomplete="street-address" required></textarea>
      </label>
    </div>
    <p class="muted">
      "Changing or removing this leaves alone any order that has been sent, which keeps the address that it went to."
    </p>
    <footer>
      <button class="primary">"Save"</button>
      <button type="button" on.click={on.close()}>"Cancel"</button>
      if address is not none {
        <button type="button" class="ghost danger" on.click={await remove()}>
          "Remove address"
        </button>
      }
    </footer>
  </form>
}
