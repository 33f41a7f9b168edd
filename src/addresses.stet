// Where a viewer's figures are sent.
import calls { Edit }
import server/backend { User }
import server/private_rows { Private }
import ../share/direction
import ./access
import ./state { Address, Delivery, Phone, State, Street, UserName }

export query mine(user: User, db: State) -> Address? {
  access.address(db, user, user.id).map(for_form)
}

// Saving none removes the address.
export mutation save(user: User, edit db: State, change: Edit<Address?>) -> Address? {
  address = change.over(mine(user, db))
  match address {
    some(given) => db.addresses.put(user.id, Private(user.id, Delivery { address: given }))
    none => db.addresses.remove(user.id)
  }

  address.map(for_form)
}

// If an address changes while it's being edited, its form quotes each part in a sentence of Stet's
// own, where the page can't isolate it. A part that's nothing but controls is given as U+FFFD.
fn for_form(address: Address) -> Address {
  lines = address.street.split('\n').list().map(line => direction.plain(line))
  Address {
    recipient: UserName.of(direction.plain(address.recipient)) else "\u{fffd}",
    phone: Phone.of(direction.plain(address.phone)) else panic("it has kept its digits"),
    street: Street.of(lines.join("\n")) else "\u{fffd}",
  }
}
