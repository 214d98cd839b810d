// The dialogs in which a supervisor adds a van or edits one.
import editing { Draft }
import ../../src/vans { VanDetails }
import ./form_parts { Field, FormDialog }

pub view NewVan(on.close) {
  var draft = Draft<VanDetails>.blank()

  <FormDialog
    title="New van"
    accept="Add"
    edits={edit @draft}
    key="new"
    on.submit={
      _ = await Server.vans.add(form)
      await on.close()
    }
    on.close={on.close()}
  >
    <VanFields van={edit @draft}/>
  </FormDialog>
}

pub view VanEditor(id: Text, van: VanDetails, on.close) {
  var draft = Draft.of(van)

  <FormDialog
    title="Edit van"
    accept="Save"
    edits={edit @draft}
    key={id}
    on.submit={
      await Server.vans.update(id, form)
      await on.close()
    }
    on.close={on.close()}
  >
    <VanFields van={edit @draft}/>
    <label>
      <input type="checkbox" role="switch" checked={edit @draft.is_in_service}/>"In service"
    </label>
  </FormDialog>
}

view VanFields(edit van: Draft<VanDetails>) {
  <Field label="Name or route" value={edit @van.name} placeholder="Ikeja" required autofocus/>
  <Field label="Number plate" value={edit @van.plate} placeholder="KJA-482XA" required/>
}
