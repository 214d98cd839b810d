// The dialogs in which a supervisor adds a van or edits one.
import editing { Draft }
import widgets/dialog
import ../../src/vans { VanDetails }
import ./form_parts { Field, FormButtons }

pub view NewVan(on.close) {
  var draft = Draft<VanDetails>.blank()

  <dialog.Dialog aria-label="New van" on.close={on.close()}>
    <form
      edits={edit @draft}
      key="new"
      on.submit={
        _ = await Server.vans.add(form)
        await on.close()
      }
    >
      <h2>"New van"</h2>
      <VanFields van={edit @draft}/>
      <FormButtons accept="Add" on.cancel={on.close()}/>
    </form>
  </dialog.Dialog>
}

pub view VanEditor(id: Text, van: VanDetails, on.close) {
  var draft = Draft.of(van)

  <dialog.Dialog aria-label="Edit van" on.close={on.close()}>
    <form
      edits={edit @draft}
      key={id}
      on.submit={
        await Server.vans.update(id, form)
        await on.close()
      }
    >
      <h2>"Edit van"</h2>
      <VanFields van={edit @draft}/>
      <label>
        <input type="checkbox" role="switch" checked={edit @draft.is_in_service}/>"In service"
      </label>
      <FormButtons accept="Save" on.cancel={on.close()}/>
    </form>
  </dialog.Dialog>
}

view VanFields(edit van: Draft<VanDetails>) {
  <Field label="Name or route" value={edit @van.name} placeholder="Ikeja" required autofocus/>
  <Field label="Number plate" value={edit @van.plate} placeholder="KJA-482XA" required/>
}
