// The screens where a host lists a set, and edits one.
import editing { Draft }
import icons { Icon }
import router
import ../../share/catalog { Color, Details, Figure, max_figures, min_figures }
import ../../share/money { yuan }
import ../../src/desk
import ../../src/listings
import ./layout { Field, Shell }
import ./toy { Toy }

const usual_figure_count = 6

view NewListingScreen() at "/studio/new" in Shell {
  // This refuses a viewer, who then isn't shown a form that they couldn't save.
  live _sales = await Server.desk.sales()

  var draft = Draft<Details>.blank().preset((edit new) => {
    new.limit.set(3)
    for id in 0..usual_figure_count { add_figure(edit new, id) }
  })

  <title>"List a set"</title>
  <main class="flow editor">
    <hgroup>
      <h1>"List a set"</h1>
      <p>"It's saved as a draft, which only hosts can see until you put it on sale."</p>
    </hgroup>
    <form
      edits={edit @draft}
      key={1}
      on.submit={
        id = await Server.listings.add(form)
        router.push("/studio/listings/{id}")
      }
    >
      <ListingFields draft={edit @draft} is_draft={true}/>
      <footer>
        <button class="primary">"Save draft"</button>
        <button type="button" on.click={router.push("/studio")}>"Cancel"</button>
      </footer>
    </form>
  </main>
}

view EditListingScreen(id: Text) at "/studio/listings/{id}/edit" in Shell {
  live listing = await Server.listings.one(id)
  var draft = Draft.of(@listing.details)

  <title>"Edit {@listing.details.title}"</title>
  <main class="flow editor">
    <hgroup>
      <h1>"Edit {@listing.details.title}"</h1>
      if @listing.status is not :draft {
        <p>
          "The characters are fixed now. A new price applies only to new claims, and the stock counts the sets that you've confirmed too."
        </p>
      }
    </hgroup>
    <form
      edits={edit @draft}
      key={id}
      on.submit={
        await Server.listings.update(id, form)
        router.push("/studio/listings/{id}")
      }
    >
      <ListingFields draft={edit @draft} is_draft={@listing.status is :draft}/>
      <footer>
        <button class="primary">"Save"</button>
        <button type="button" on.click={router.push("/studio/listings/{id}")}>"Cancel"</button>
      </footer>
    </form>
  </main>
}

// A new character gets a color that no other has, while there's one left.
fn add_figure(edit draft: Draft<Details>, id: Int) {
  color = Color.all.min_by(it => draft.figures.count(figure => figure.color.value() == it))
  edit figure = draft.figures.add()
  figure.id.set(id)
  figure.color.set(color else :pink)
}

view ListingFields(edit draft: Draft<Details>, is_draft: Bool) {
  live total = @draft.figures.sum(figure => figure.price.value() else 0)

  <div class="card stack">
    <Field label="Title" value={edit @draft.title} placeholder="Forest Friends, series 2" required/>
    <div>
      <label>"Note for viewers" <textarea value={edit @draft.note} rows="2"></textarea></label>
    </div>
    <div class="columns">
      <Field label="Sealed sets in stock" inputmode="numeric" value={edit @draft.stock} required/>
      <Field
        label="Most waiting claims per viewer on one character"
        inputmode="numeric"
        value={edit @draft.limit}
        required
      />
    </div>
  </div>
  <div class="card stack">
    <h2>"Characters"</h2>
    for i, _figure in @draft.figures {
      <FigureFields
        figure={edit @draft.figures[i]}
        position={i}
        is_draft={is_draft}
        may_remove={is_draft and @draft.figures.size > min_figures}
        on.remove={_ = @draft.figures.remove(i)}
      />
    }
    <div class="row">
      if is_draft and @draft.figures.size < max_figures {
        <button type="button" on.click={add_figure(edit @draft, Random.below(1 << 50))}>
          <Icon name={icons.plus}/>"Add a character"
        </button>
      }
      <output class="end">"A whole set sells for " <b>{yuan(@total)}</b></output>
    </div>
  </div>
}

view FigureFields(
  edit figure: Draft<Figure>,
  position: Int,
  is_draft: Bool,
  may_remove: Bool,
  on.remove,
) {
  live number = position + 1

  <div class="figure-fields">
    <Toy color={@figure.color.value() else :gray} position={position}/>
    <div>
      <input
        aria-label="Name {@number}"
        placeholder="Name"
        value={edit @figure.name}
        readonly={not is_draft}
        required
      />
    </div>
    <div>
      <div class="input">
        <span>"¥"</span>
        <input
          aria-label="Price {@number}"
          placeholder="Price"
          inputmode="decimal"
          value={edit @figure.price}
          required
        />
      </div>
    </div>
    <select aria-label="Color {@number}" value={edit @figure.color}>
      for color in Color.all { <option value={color.name}>{color.name}</option> }
    </select>
    if may_remove {
      <button
        type="button"
        class="ghost icon"
        aria-label="Remove character {@number}"
        on.click={on.remove()}
      >
        <Icon name={icons.x}/>
      </button>
    }
  </div>
}
