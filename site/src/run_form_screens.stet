// Where the house posts a run, copies one or edits one.
import editing { Draft }
import router
import ../../share/listing { Listing }
import ../../src/account
import ../../src/runs
import ./layout { Shell }
import ./parts { AmountField, Field }

// Goes around the forms, so that a company isn't shown one that the server would refuse.
view HouseOnly(children: view()) in Shell {
  live is_house = await Server.account.is_staff()

  if @is_house { children() } else { <h1>"Only the house can post or edit a run."</h1> }
}

view NewRun() at "/new-run" in HouseOnly { <PostForm original={none}/> }

view CopyRun(id: Text) at "/runs/{id}/copy" in HouseOnly {
  live run = await Server.runs.one(id)

  <PostForm original={@run.listing}/>
}

view PostForm(original: Listing?) {
  var draft =
    Draft<Listing>.blank().preset((edit new) => if original is some(listing) { new.set(listing) })

  <title>"Post a run"</title>
  <h1>"Post a run"</h1>
  <form
    class="card form-column"
    edits={edit @draft}
    key={1}
    on.submit={
      id = await Server.runs.post(form)
      router.push("/runs/{id}")
    }
  >
    <ListingFields listing={edit @draft}/>
    <footer>
      <button class="primary">"Post to the board"</button>
      <button type="button" on.click={router.push("/")}>"Cancel"</button>
    </footer>
  </form>
}

view EditRun(id: Text) at "/runs/{id}/edit" in HouseOnly {
  live run = await Server.runs.one(id)
  var draft = Draft.of(@run.listing)

  <title>"Edit a run"</title>
  <h1>"Edit a run"</h1>
  <form
    class="card form-column"
    edits={edit @draft}
    key={@run.id}
    on.submit={
      await Server.runs.update(id, form)
      router.push("/runs/{id}")
    }
  >
    <ListingFields listing={edit @draft}/>
    <footer>
      <button class="primary">"Save"</button>
      <button type="button" on.click={router.push("/runs/{id}")}>"Cancel"</button>
    </footer>
  </form>
}

view ListingFields(edit listing: Draft<Listing>) {
  <Field label="Title" placeholder="Three weekends in April" value={edit @listing.title} required/>
  <div class="field-row">
    <Field label="Opens" type="date" value={edit @listing.opens} required/>
    <Field label="Closes" type="date" value={edit @listing.closes} required/>
  </div>
  <div class="field-row">
    <Field label="Performances" inputmode="numeric" value={edit @listing.performances} required/>
    <Field label="Seats" inputmode="numeric" value={edit @listing.room.seats} required/>
    <AmountField label="Ticket price" unit="$" value={edit @listing.room.ticket_price}/>
  </div>
  <div>
    <label>
      "What companies should know"
      <textarea
        rows="4"
        placeholder="Show times, the stage, and what comes with the room"
        value={edit @listing.description}
      ></textarea>
      <small>"A run can be edited until its first offer comes in."</small>
    </label>
  </div>
}
