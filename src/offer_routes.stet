// The routes for the offers that are on sale.
import error
import format
import json { Json }
import server/http { Created, Reply, Request, Response, SignedIn, Staff }
import server/verbs { Verbs }
import ./access
import ./offer { Offer }
import ./state { database }

pub fn add_routes(edit router: http.Router<Text>) {
  // allow(mass-assignment): product staff set every field of an offer.
  router.write("POST /offers", create)
  router.read("GET /offers", list)
  router.write("DELETE /offers/:id", withdraw)
}

data OfferView is Json { id: Text, offer: format.Flat<Offer> }

fn create(caller: Staff<Text>, request: Request, new: Offer) -> Response {
  database.write(request, caller, (state, tx) => {
    access.permit(tx.role, :define_offers)
    id = tx.new_id()
    state.offers.insert(id, new)
    Created(OfferView { id, offer: format.Flat(new) }).respond()
  })
}

type PageSize = Int where 1 <= it <= 200
data Wanted is http.Query { from: Text = "", limit: PageSize = 50 }

data OffersView { offers: List<OfferView>, next: Text? }
OffersView is Json { writes_null = true }

fn list(_: SignedIn<Text>, request: Request, wanted: Wanted) -> OffersView {
  database.read(request, state => {
    page = state.offers.all().page(wanted.from, wanted.limit, (id, offer) => {
      OfferView { id, offer: format.Flat(offer) }
    })

    OffersView { offers: page.items, next: page.next }
  })
}

fn withdraw(caller: Staff<Text>, request: Request, id: Str) -> Response {
  database.write(request, caller, (state, tx) => {
    access.permit(tx.role, :define_offers)
    if not state.offers.has(id) { fail error.not_found() }
    state.offers.remove(id)
    http.empty(204)
  })
}
