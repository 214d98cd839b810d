// Taking a collection off a day, when the shop never paid it and the driver won't put it right.
import calls { Seen }
import server/backend { Tx }
import ../share/figures { Figures }
import ../share/money { Naira, naira }
import ./access
import ./day { Day, Reason }
import ./days
import ./headings
import ./shops
import ./state { State, lacks_one_collection }

pub data Collection { day_id: Text, key shop_id: Text, amount: Naira }

// `days.save` holds this to the shop's limit, as it would the driver's own correction.
export mutation save(edit db: State, edit tx: Tx, seen: Seen<Collection>, reason: Reason) {
  Collection { day_id, shop_id, amount } = seen.value
  saved = access.day_to(db, access.actor(tx), day_id, :strike_out, tx.now)
  day = Day { ..saved, figures: struck_out(seen, saved.figures) }
  detail = "{shops.name_of(db, shop_id)}: {naira(amount)}. {reason}"
  days.save(edit db, edit tx, day_id, day, headings.struck_out, detail)
}

fn struck_out(seen: Seen<Collection>, saved: Figures) -> Figures {
  claim if succeeds {
    identical(result, Figures { ..saved, collections: result.collections })
  }

  claim if succeeds { lacks_one_collection(saved, result) }

  // What goes is the collection that was shown, and no other.
  claim if succeeds {
    saved.collected_from(seen.value.shop_id) == seen.value.amount
      and not result.collections.has(seen.value.shop_id)
      and saved.collections.has(seen.value.shop_id)
  }

  shop_id = seen.value.shop_id
  seen.check_unchanged(Collection { ..seen.value, amount: saved.collected_from(shop_id) })
  var figures = copy saved
  if figures.collections.swap_remove(shop_id) is none {
    fail calls.invalid("This day has no collection from that shop.")
  }

  figures
}
