// The routes for the offers that are on sale.
import format
import json { Json }
import server/http { Created, Reply, Request, Response, Staff }
import server/verbs { Verbs }
import ./access
import ./offer { Offer }
import ./state { database }

pub fn add_routes(edit router: http.Router<Text>) {
  // allow(mass-assignment): product staff set every field of an offer.
  router.write("POST /offers", create)
}

data OfferView is Json { id: Text, offer: format.Flat<Offer> }

fn create(caller: Staff<Text>, request: Request, new: Offer) -> Response {
  database.write(request, caller, (state, tx) => {
    access.permit(tx.role, :define_offers)
    id = tx.new_id()
    state.offers.insert(id, new)
    Created(OfferView { id, offer: format.Flat(new) }).respond()
  })
}
