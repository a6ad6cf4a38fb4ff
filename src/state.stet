// The stored data, and the rules that every change to it follows.
import server/private_rows { Private }
import server/saved_state { Tx }
import server/store
import ./access
import ./offer { Offer }
import ./service { Service }

pub type State {
  pub offers: store.Table<Text, Offer> = store.Table(),
  pub services: store.Table<(Text, Text), Private<Service>> = store.Table(),  // by household and id
}

pub State is store.Tables

pub const database = saved_state.Database<State>.new()

pub State is saved_state.Stored {
  keeps_members = true

  fn rules(before: State, after: State, edit tx: Tx) {
    State { offers, services } = after  // A new table won't compile until it's listed here.

    by_product_staff =
      offers.all_changes(before.offers, (_, _, _) => access.may(tx.role, :define_offers))
    kept_by_product_staff = tx.keeps_rule("only product staff define offers", by_product_staff)
    proved require kept_by_product_staff

    by_agents =
      services.all_changes(before.services, (_, _, _) => access.may(tx.role, :serve_households))
    kept_by_agents = tx.keeps_rule("only agents change a household", by_agents)
    proved require kept_by_agents

    by_others =
      services.all_changes(before.services, ((household, _), _, _) => household != tx.user_id)
    kept_by_others = tx.keeps_rule("nobody changes their own household", by_others)
    proved require kept_by_others

    // A row's owner decides who can read it.
    under_owner = services.all_changes(before.services, ((household, _), _, row) => {
      row is none or row?.owner == household
    })

    kept_under_owner = tx.keeps_rule("a service is kept under its owner", under_owner)
    proved require kept_under_owner

    as_signed = services.all_changes(before.services, (_, was, now) => {
      if was is some(old_row) and now is some(new_row) {
        may_replace_row(tx, old_row, new_row)
      } else {
        true
      }
    })

    kept_as_signed = tx.keeps_rule("a signed deal is never rewritten", as_signed)
    proved require kept_as_signed

    within_limit = services.all_changes(before.services, ((household, _), _, _) => {
      services.count_under(household) <= 50
    })

    tx.guard_rule(
      "a household has at most 50 services",
      within_limit,
      message: "a household can have at most 50 services",
    )
  }
}

// `service.deals_are_as_signed`, for the services inside two stored rows. It's only for proofs.
pub spec fn row_is_as_signed(old_row: Private<Service>, new_row: Private<Service>) -> Bool {
  opaque
  reader = private_rows.read_as(new_row.owner)
  old_row.read(reader) is some(was)
    and new_row.read(reader) is some(now)
    and service.deals_are_as_signed(was.deals, now.deals)
}

// The test of `row_is_as_signed` that runs. It has to open the rows, which only a writer can.
fn may_replace_row(tx: Tx, old_row: Private<Service>, new_row: Private<Service>) -> Bool {
  claim result
    == (access.may(tx.role, :serve_households)
      and new_row.owner != tx.user_id
      and row_is_as_signed(old_row, new_row))

  viewer = access.writer_for(tx, new_row.owner) catch _ { return false }
  was = viewer.open(old_row) else return false
  now = viewer.open(new_row) else return false
  service.deals_are_as_signed(was.deals, now.deals)
}
