// README.md walks a newcomer through a first sale, so change the two together.
import test_tabs { css, open_tab }
import server/scenarios { checkpoint, wait }
import ./account { mailed_code, sign_in_by_form }
import ./main { play }

test "the first sale goes as README.md shows" with scenarios, test_tabs {
  play(() => {
    host = open_tab("/")
    sign_in_by_form(host, "admin", "a-password")
    for label in ["Studio", "List a set"] { host.click(label) }
    host.type("Title", "Forest Friends")
    host.type("Sealed sets in stock", "5")
    for i, (name, price) in [("Fox", "89"), ("Owl", "59.50"), ("Toad", "30")] {
      host.type("Name {i + 1}", name)
      host.type("Price {i + 1}", price)
    }

    for _ in 0..3 { host.click("Remove character 4") }
    for label in ["Save draft", "Put on sale", "Start the sale"] { host.click(label) }

    (ann, since) = (open_tab("/", browser: "private"), checkpoint())
    ann.click("Create an account")
    ann.type("Email", "ann@example.com")
    ann.type("Name that other viewers see", "Ann")
    ann.type("Password", "another-password")
    ann.click("Join")
    ann.type("Code", mailed_code("ann", since))
    for label in ["Join", "Forest Friends"] { ann.click(label) }
    expect ann.texts(css(".offer button")) == List.filled(3, "Claim in set 1")
    for label in ["Claim Fox", "Claim Owl"] { ann.click(label) }
    expect ann.is_visible("Set 1 still needs Toad")

    wait(5s)
    expect host.is_visible("Holding things up") and host.texts(css(".holdup h3")) == ["Toad"]
    host.click(css("button", text: "Studio takes one"))
    for label in ["Take it", "Confirm set 1", "Confirm and open it"] { host.click(label) }
    ann.click("My claims")
    expect ann.is_visible("You owe ¥148.50")

    for label in ["Orders", "Select Ann", "Mark paid"] { host.click(label) }
    wait(5s)
    expect host.is_visible("To send (1)") and ann.is_visible("Paid, and being packed")
  })
}
