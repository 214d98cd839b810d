// The dialogs in which a supervisor lists a shop or edits one.
import editing { Draft }
import ../../src/shops { ShopDetails }
import ./form_parts { Field, FormDialog }

pub view NewShop(on.close) {
  var draft = Draft<ShopDetails>.blank()

  <FormDialog
    title="New shop"
    accept="Add"
    edits={edit @draft}
    key="new"
    on.submit={
      _ = await Server.shops.add(form)
      await on.close()
    }
    on.close={on.close()}
  >
    <ShopFields shop={edit @draft}/>
  </FormDialog>
}

pub view ShopEditor(id: Text, shop: ShopDetails, on.close) {
  var draft = Draft.of(shop)

  <FormDialog
    title="Edit shop"
    accept="Save"
    edits={edit @draft}
    key={id}
    on.submit={
      await Server.shops.update(id, form)
      await on.close()
    }
    on.close={on.close()}
  >
    <ShopFields shop={edit @draft}/>
  </FormDialog>
}

view ShopFields(edit shop: Draft<ShopDetails>) {
  <Field label="Name" value={edit @shop.name} autocomplete="off" required autofocus/>
  <Field label="Credit limit (₦)" value={edit @shop.limit} inputmode="decimal" required/>
}
