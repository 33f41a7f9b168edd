import test_tabs { css }
import server/scenarios { anonymous }
import server/two_worlds
import ./account { joined }
import ./helpers { elsewhere, moving_in }
import ./main { play }

test "a viewer gives an address, and corrects it" with scenarios, test_tabs {
  play(() => {
    tab = joined("ann").open_tab("/claims")
    tab.click("Add an address")
    tab.type("Recipient", "林安")
    tab.type("Phone", "call me")
    tab.type("Address", "杭州市西湖区文三路 9 号")
    tab.click("Save")
    expect tab.is_visible("Enter a phone number.")
    tab.type("Phone", "138 0013 8000")
    tab.click("Save")

    tab.click("Change address")
    tab.type("Recipient", "Ann Lin")
    tab.click("Save")
    expect tab.texts(css("address > *")) == ["Ann Lin", "138 0013 8000", "杭州市西湖区文三路 9 号"]
  })
}

test "an address isn't overwritten from a screen that's out of date" with scenarios {
  play(() => {
    ann = joined("ann")
    _ = ann.send(moving_in())
    expect ann.send(moving_in(elsewhere)) fails e and e.code == "changed_elsewhere"
  })
}

// Signing in is left out, since the test would have Bo try Ann's own password, and so become her.
test "no other viewer can tell what an address is, or that there is one" with scenarios {
  set_time_limit(5m)
  two_worlds.run(
    play,
    worlds => {
      (ann, bo) = (joined("ann"), joined("bo"))
      _ = worlds.secretly(
        owner: ann,
        outsiders: [bo, anonymous()],
        () => ann.post_call(moving_in()),
      )
    },
    except: ["POST /_calls/account/sign_in"],
  )
}
