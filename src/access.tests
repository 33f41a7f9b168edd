import server/access_test { Customer }
import server/scenarios { TestClient, anonymous }
import server/two_worlds
import ../share/catalog { Details, Title }
import ./account { joined, signed_in }
import ./board { Shelf }
import ./claims
import ./helpers {
  change_to, claim_figure, claim_pair, confirming, forest, fox, home, marking, moving_in, owl,
  put_on_sale, rows_at, tie, toad,
}
import ./listings
import ./main { play }
import ./people { invited }
import ./photos { picture }
import ./promotions
import ./releases
import ./scenes { Crowd, crowd }
import ./sets
import ./state { Address, Street }

// This fails if a user can see or change what's another's, or use what's only for hosts. It finds
// each export by itself.
test "each route keeps users apart" with scenarios {
  set_time_limit(5m)
  access_test.run(play, set_up_users, [
    :shared("/_calls/account/join"),
    :shared("/_calls/reset/*"),
    :shared("/_calls/shop/*"),
    :shared("/_calls/board/trays"),
    :shared("/photos/*"),
    :shared("/_calls/claims/make"),
    :shared("/_calls/claims/make_pair"),
  ])
}

// The test above lets a `:shared` route send anything. This one plays a scene twice, changing only
// a secret, and fails if any route then sends an outsider something different.
test "only hosts can tell what a viewer's email address is" with scenarios {
  set_time_limit(5m)
  two_worlds.run(play, worlds => {
    (admin, (bo, _)) = (signed_in("admin"), invited("bo"))
    _ = worlds.secretly_either(
      owner: admin,
      outsiders: [bo, anonymous()],
      () => admin.post_call(Server.people.invite("Ann", "ann@example.com", :viewer)),
      () => admin.post_call(Server.people.invite("Ann", "amy@example.com", :viewer)),
    )
  })
}

test "a viewer can't tell what's in a draft" with scenarios {
  set_time_limit(5m)
  two_worlds.run(play, worlds => {
    (host, bo) = (signed_in("admin"), joined("bo"))
    var other = Details { ..forest(), title: "Pond Pals" }
    other.figures[0].price = 5
    _ = worlds.secretly_either(
      owner: host,
      outsiders: [bo, anonymous()],
      () => host.post_call(Server.listings.add(forest())),
      () => host.post_call(Server.listings.add(other)),
    )
  })
}

test "a viewer can't tell that another was disabled or written off, or where a parcel went"
    with scenarios {
  set_time_limit(5m)
  two_worlds.run(
    play,
    worlds => {
      Crowd { host, ann, bo, id, .. } = crowd()
      _ = bo.send(moving_in())
      host.send(marking(rows_at(host, :to_pay)[..1], :to_send))
      secrets = [
        marking(rows_at(host, :to_send), :sent),
        marking(rows_at(host, :to_pay), :written_off),
        Server.people.set_disabled(rows_at(host, :to_pay)[0].viewer_id, true),
      ]

      _ = worlds.secretly(owner: host, outsiders: [ann, anonymous()], () => {
        for secret in secrets[..2] { host.send(secret) }
        host.post_call(secrets[2])
      })

      for shelf in Shelf.all { _ = ann.post_call(Server.board.trays(id, shelf, 1)) }
    },
    except: ["POST /_calls/account/sign_in"],
  )
}

// List what a lower role may use after `except`, so that a route that's added later is refused too.
const only_for_admins = """
  /_calls/people/* except /_calls/people/list /_calls/people/invite /_calls/people/withdraw
  /_calls/people/set_disabled
  """

// This is called for each of two users, on one server.
fn set_up_users(name: Str) -> Customer {
  (user, signed_out, admin) = (joined(name), joined("old-{name}"), signed_in("admin"))
  expect signed_out.post("/_calls/sign_out", "").status() == 204
  ((clerk, _), (leaver, leaver_id)) =
    (invited("clerk-{name}", :host), invited("left-{name}", :host))
  play_a_sale(admin, user, name)
  Customer {
    people: [user],
    staff: [copy admin, copy clerk],  // They may see every user's data.
    staff_only: [
      "/_calls/people/*", "/_calls/listings/*", "/_calls/sets/*", "/_calls/desk/*",
      "/_calls/promotions/*", "/_calls/packing/*", "/_calls/photos/*", "/_calls/releases/release",
      "/_calls/releases/end_sale", "/_calls/ties/*",
    ],
    refused: [(signed_out, "/_calls/account/my_name"), (clerk, only_for_admins)],
    leavers: [(leaver, admin.new_call(Server.people.set_disabled(leaver_id, true)))],
  }
}

// Uses each route that the test can't work out arguments for.
fn play_a_sale(host: TestClient, viewer: TestClient, name: Str) {
  id = put_on_sale(host, Details { ..forest(), title: Title.of(name) else panic("it's short") })
  host.send(Server.photos.set(id, fox, picture()))
  street = Street.of("{name} road") else panic("it's short")
  _ = viewer.send(moving_in(Address { ..home, street }))
  for figure in [fox, owl, fox, owl] { _ = claim_figure(viewer, id, figure) }
  viewer.send(Server.claims.withdraw(id, 4))
  _ = claim_figure(viewer, id, owl)

  host.send(Server.promotions.start(id, toad, "Last one!", 19))
  host.send(Server.sets.fill_gap(id, toad, 1, 30))
  host.send(confirming(id, 1, [1, 2, 6]))
  host.send(Server.releases.release(id, 3))
  host.send(marking(rows_at(host, :to_pay), :to_send))
  tie(host, id, fox, [owl, toad])
  _ = claim_pair(viewer, id, fox, toad)
  _ = change_to(viewer, id, (7, 8), owl)
  viewer.send(Server.claims.withdraw(id, 7))
}
