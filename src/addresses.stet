// Where a viewer's figures are sent.
import calls { Edit }
import server/backend { User }
import server/private_rows { Private }
import ./access
import ./state { Address, Delivery, State }

export query mine(user: User, db: State) -> Address? { access.address(db, user, user.id) }

// Saving none removes the address.
export mutation save(user: User, edit db: State, change: Edit<Address?>) -> Address? {
  address = change.over(access.address(db, user, user.id))
  match address {
    some(given) => db.addresses.put(user.id, Private(user.id, Delivery { address: given }))
    none => db.addresses.remove(user.id)
  }

  address
}
