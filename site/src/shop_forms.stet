// The dialogs in which a supervisor lists a shop or edits one.
import editing { Draft }
import widgets/dialog
import ../../src/shops { ShopDetails }
import ./form_parts { Field, FormButtons }

pub view NewShop(on.close) {
  var draft = Draft<ShopDetails>.blank()

  <dialog.Dialog aria-label="New shop" on.close={on.close()}>
    <form
      edits={edit @draft}
      key="new"
      on.submit={
        _ = await Server.shops.add(form)
        await on.close()
      }
    >
      <h2>"New shop"</h2>
      <ShopFields shop={edit @draft}/>
      <FormButtons accept="Add" on.cancel={on.close()}/>
    </form>
  </dialog.Dialog>
}

pub view ShopEditor(id: Text, shop: ShopDetails, on.close) {
  var draft = Draft.of(shop)

  <dialog.Dialog aria-label="Edit shop" on.close={on.close()}>
    <form
      edits={edit @draft}
      key={id}
      on.submit={
        await Server.shops.update(id, form)
        await on.close()
      }
    >
      <h2>"Edit shop"</h2>
      <ShopFields shop={edit @draft}/>
      <FormButtons accept="Save" on.cancel={on.close()}/>
    </form>
  </dialog.Dialog>
}

view ShopFields(edit shop: Draft<ShopDetails>) {
  <Field label="Name" value={edit @shop.name} autocomplete="off" required autofocus/>
  <Field label="Credit limit (₦)" value={edit @shop.limit} inputmode="decimal" required/>
}
