// The routes that show a household's services, and those with which agents record changes. Each
// member has one household, whose id is their own.
import error
import json { Json }
import server/http { Created, Reply, Request, Response, SignedIn, Staff }
import server/private_rows { Private }
import server/verbs { Verbs }
import ./access
import ./calendar { SentDate }
import ./offer { Name, Offer }
import ./service { Deal, Service }
import ./service_view { ServiceView }
import ./state { State, database }

pub fn add_routes(edit router: http.Router<Text>) {
  router.read("GET /households/:household/services", list)
  router.write("POST /households/:household/services", create)
  router.write("DELETE /households/:household/services/:id", delete)
}

data ServicesView is Json { services: List<ServiceView> }

fn list(caller: SignedIn<Text>, request: Request, household: Str) -> ServicesView {
  members = database.members()
  database.read(request, state => {
    services = access.services(state, access.viewer_for(caller, members, household))
    ServicesView { services: services.map(((id, service)) => service_view.of(id, service)) }
  })
}

fn offer_on_sale(state: State, id: Str) -> Offer {
  state.offers.get(id) else fail error.conflict("that offer isn't on sale", code: "not_on_sale")
}

data NewService is Json { label: Name, offer: Text, starts_on: SentDate }

fn create(caller: Staff<Text>, request: Request, household: Str, new: NewService) -> Response {
  database.write(request, caller, (state, tx) => {
    viewer = access.writer_for(tx, household)
    deal = Deal { start: new.starts_on.day_number(), offer: offer_on_sale(state, new.offer) }
    (id, service) = (tx.new_id(), Service(new.label, deal))
    state.services.insert(viewer.key(id), Private(household, service))
    Created(service_view.of(id, service)).respond()
  })
}

// This is for a service that was recorded by mistake.
fn delete(caller: Staff<Text>, request: Request, household: Str, id: Str) -> Response {
  database.write(request, caller, (state, tx) => {
    viewer = access.writer_for(tx, household)
    _ = access.service(state, viewer, id)
    state.services.remove(viewer.key(id))
    http.empty(204)
  })
}
