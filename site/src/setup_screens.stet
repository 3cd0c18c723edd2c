// Where a supervisor sets up a rodeo, or changes one.
import calls
import editing { Draft }
import router
import widgets/dialog
import ../../share/rodeo_details { Details }
import ../../src/rodeos { Summary }
import ./layout { Field, Shell }

view NewRodeoScreen() at "/new-rodeo" in Shell {
  live listing = await Server.rodeos.list()
  var draft = Draft<Details>.blank()

  <title>"New rodeo"</title>
  <h1>"New rodeo"</h1>
  if @listing.may_organize {
    <form
      class="card setup"
      edits={edit @draft}
      key={1}
      on.submit={
        id = await Server.rodeos.create(form)
        router.push("/rodeos/{id}")
      }
    >
      <DetailsFields details={edit @draft}/>
      <footer>
        <button class="primary">"Create rodeo"</button>
        <button type="button" on.click={router.push("/")}>"Cancel"</button>
      </footer>
    </form>
  } else {
    <p class="empty">"Only a supervisor can set up a rodeo."</p>
  }
}

view EditRodeoScreen(id: Text) at "/rodeos/{id}/edit" in Shell {
  live overview = await Server.rodeos.overview(id)

  <title>"Edit rodeo"</title>
  <h1>"Edit rodeo"</h1>
  if @overview.may_organize {
    <RodeoEditor rodeo={@overview.summary}/>
  } else {
    <p class="empty">"Only a supervisor can change a rodeo."</p>
  }
}

view RodeoEditor(rodeo: Summary) {
  var draft = Draft.of(rodeo.details)
  live decision = calls.deciding_on(rodeo)

  fn delete() {
    if await dialog.confirm(
      "Delete {rodeo.details.name}?",
      accept: "Delete",
      is_destructive: true,
    ) {
      await Server.rodeos.delete(@decision.seen)
      router.push("/")
    }
  }

  <form
    class="card setup"
    edits={edit @draft}
    key={rodeo.id}
    on.submit={
      await Server.rodeos.update(rodeo.id, form)
      router.push("/rodeos/{rodeo.id}")
    }
  >
    <DetailsFields details={edit @draft}/>
    <footer>
      <button class="primary">"Save"</button>
      <button type="button" on.click={router.push("/rodeos/{rodeo.id}")}>"Cancel"</button>
      if rodeo.stage is :signing_up | :drawn {
        <button type="button" class="ghost danger end" on.click={await delete()}>
          "Delete rodeo"
        </button>
      }
    </footer>
  </form>
}

view DetailsFields(edit details: Draft<Details>) {
  <div class="columns top">
    <Field label="Name" value={edit @details.name} required/>
    <Field label="Day" type="date" value={edit @details.day} required/>
  </div>
  <div class="columns top">
    <Field label="Truck A" placeholder="Yellow Hyster" value={edit @details.truck_a} required/>
    <Field label="Truck B" placeholder="Blue Linde" value={edit @details.truck_b} required/>
  </div>
  <p class="muted">"Each driver makes one run on each truck, so the two needn't be alike."</p>
}
