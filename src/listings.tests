import test_tabs { css }
import server/scenarios { anonymous }
import ../share/catalog { Figure }
import ./account { joined, signed_in }
import ./main { play }

pub const fox = 11
pub const owl = 22
pub const toad = 33

// The ids aren't the positions and the prices all differ, so that a mix-up shows.
pub fn forest() -> Details {
  Details {
    title: "Forest Friends",
    note: "",
    stock: 5,
    limit: 2,
    figures: [
      Figure { id: fox, name: "Fox", price: 89, color: :orange },
      Figure { id: owl, name: "Owl", price: 59.5, color: :brown },
      Figure { id: toad, name: "Toad", price: 30, color: :green },
    ],
  }
}

test "only a host can list a set" with scenarios, test_tabs {
  play(() => {
    adding = Server.listings.add(forest())
    expect anonymous().send(adding) fails e and e.kind is :signed_out
    expect joined("ann").send(adding) fails e and e.kind is :forbidden

    host = signed_in("admin")
    _ = host.send(adding)
    expect host.open_tab("/studio").texts(css("main h2")) == ["Forest Friends"]
  })
}

test "a set has one of each character" with scenarios {
  play(() => {
    var details = forest()
    details.figures[2] = each(
      Figure { id: toad, name: " FOX", price: 30, color: :red },
      Figure { id: fox, name: "Toad", price: 30, color: :red },
    )
    expect signed_in("admin").send(Server.listings.add(details)) fails e
      and e.message.contains("is listed twice")
  })
}
