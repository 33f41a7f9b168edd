// Where a host runs one listing's sale.
import ../../src/listings
import ./layout { Shell }
import ./sale_controls { SaleControls, StatusBadge }

view DeskScreen(id: Text) at "/studio/listings/{id}" in Shell {
  live listing = await Server.listings.one(id)

  <title>"Studio: {@listing.details.title}"</title>
  <main class="flow">
    <header>
      <hgroup>
        <h1>{@listing.details.title}</h1>
        <p><StatusBadge status={@listing.status}/></p>
      </hgroup>
      <SaleControls listing={@listing}/>
    </header>
  </main>
}
