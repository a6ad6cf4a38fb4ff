// The stored data, and the rules that every change to it follows.
import server/saved_state { Tx }
import server/store
import ./access
import ./offer { Offer }

pub type State { pub offers: store.Table<Text, Offer> = store.Table() }
pub State is store.Tables

pub const database = saved_state.Database<State>.new()

pub State is saved_state.Stored {
  keeps_members = true

  fn rules(before: State, after: State, edit tx: Tx) {
    State { offers } = after  // A new table won't compile until it's listed here.

    by_product_staff =
      offers.all_changes(before.offers, (_, _, _) => access.may(tx.role, :define_offers))
    kept_by_product_staff = tx.keeps_rule("only product staff define offers", by_product_staff)
    proved require kept_by_product_staff
  }
}
