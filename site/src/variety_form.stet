// The curator's forms for a variety.
import editing { Draft }
import router
import widgets/dialog
import ../../share/crops { Crop }
import ../../src/varieties { Details }
import ./layout { Field, LongField }

pub view NewVarietyDialog(on.close) {
  var draft = Draft<Details>.blank()

  <dialog.Dialog aria-label="New variety" on.close={on.close()}>
    <form
      edits={edit @draft}
      key={1}
      on.submit={
        id = await Server.varieties.add(form)
        form.reset()
        router.push("/varieties/{id}")
      }
    >
      <h2>"New variety"</h2>
      <VarietyFields draft={edit @draft}/>
      <footer>
        <button type="button" on.click={on.close()}>"Cancel"</button>
        <button class="primary">"Add to the catalog"</button>
      </footer>
    </form>
  </dialog.Dialog>
}

pub view EditVarietyDialog(id: Text, details: Details, on.close) {
  var draft = Draft.of(details)

  <dialog.Dialog aria-label="Edit this variety" on.close={on.close()}>
    <form
      edits={edit @draft}
      key={id}
      on.submit={
        await Server.varieties.update(id, form)
        on.close()
      }
    >
      <h2>"Edit this variety"</h2>
      <VarietyFields draft={edit @draft}/>
      <footer>
        <button type="button" on.click={on.close()}>"Cancel"</button>
        <button class="primary">"Save"</button>
      </footer>
    </form>
  </dialog.Dialog>
}

view VarietyFields(edit draft: Draft<Details>) {
  <Field label="Name" value={edit @draft.name} required autofocus/>
  <div class="field-row">
    <label>
      "Crop"
      <select value={edit @draft.crop}>
        for crop in Crop.all { <option value={crop.name}>{crop.label}</option> }
      </select>
    </label>
    <Field label="Last sold in" inputmode="numeric" value={edit @draft.last_sold} required/>
    <Field label="Scarce level" type="number" value={edit @draft.scarce_level} required/>
  </div>
  <p class="hint">"Once this many packets or fewer are left, they go only to seed savers."</p>
  <LongField label="Description" value={edit @draft.description}/>
  <LongField label="How to save its seed" value={edit @draft.saving_tips}/>
}
