// Saving changes to services, with the steps that prove that `State.rules` allows them.
import server/private_rows { Private }
import ./access { Viewer }
import ./calendar { Day }
import ./refusal { Refusal }
import ./service { Notice, Service }
import ./state { State, row_is_as_signed }
import ./switch

fn save(edit state: State, viewer: Viewer, id: Str, service: Service) {
  state.services.put(viewer.key(id), Private(viewer.household(), service))
}

// Returns the service as it was saved.
pub fn record_change(
  edit state: State,
  viewer: Viewer,
  id: Str,
  change: fn(edit Service) fails Refusal,
) -> Service {
  var service = access.service(state, viewer, id)
  change(edit service) catch refusal { fail refusal.to_error() }

  // This shortens the proof of `State.rules`.
  spec row = Private(viewer.household(), service)
  prove state.services.row(viewer.key(id)) is some(saved) and row_is_as_signed(saved, row)
  save(edit state, viewer, id, service)
  service
}

// Returns the services as they were saved.
pub fn record_notices(
  edit state: State,
  viewer: Viewer,
  leaving: [(Text, Service)],
  notice: Notice,
  today: Day,
) -> List<(Text, Service)> {
  proved require every (id, service) in leaving { viewer.finds(state, id, service) }

  // It's recorded for all of them, or for none.
  claim if fails { identical(state, old state) }
  claim if succeeds {
    every (id, _) in leaving { has_notice(state, viewer, id, notice) }
  }

  claim identical(state.offers, (old state).offers) and table_is_as_signed(old state, state, viewer)

  changed = switch.with_notice(leaving, notice, today)
  for done, (id, service) in changed {
    invariant every at in 0..done { has_notice(state, viewer, changed[at].0, notice) }

    spec row = Private(viewer.household(), service)
    prove viewer.finds(old state, id, leaving[done].1) and service.deals == leaving[done].1.deals
    prove (old state).services.row(viewer.key(id)) is some(saved) and row_is_as_signed(saved, row)
    save(edit state, viewer, id, service)
  }

  changed
}

spec fn has_notice(state: State, viewer: Viewer, id: Str, notice: Notice) -> Bool {
  state.services.row(viewer.key(id)) is some(row) and viewer.open(row)?.notice == notice
}

// What `State.rules` needs: only this household's rows differ, and each is as signed.
spec fn table_is_as_signed(before: State, after: State, viewer: Viewer) -> Bool {
  every key: (Text, Text) {
    identical(after.services.row(key), before.services.row(key))
      or (before.services.row(key) is some(was)
        and after.services.row(key) is some(now)
        and key.0 == now.owner == viewer.household()
        and row_is_as_signed(was, now))
  }
}
