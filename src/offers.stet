// The routes by which traders seal, list and withdraw their offers.
import error
import json { Json }
import server/http { Created, Reply, Request, Response, SignedIn }
import server/private_rows { Private }
import server/saved_state { Tx }
import server/verbs { Verbs }
import ./access
import ./holding { Holding, max_offers, Offer, OfferError, Price, Side }
import ./river { Name, PositiveUnits }
import ./state { database, State, Week }

pub fn add_routes(edit router: http.Router<Text>) {
  router.read("GET /rounds/:week/offers", list)
  router.write("POST /rounds/:week/offers", seal)
  router.write("DELETE /rounds/:week/offers/:id", withdraw)
}

data NewOffer is Json { side: Side, units: PositiveUnits, price: Price }
data ShownOffer is Json { id: Text, trader: Name, side: Side, units: PositiveUnits, price: Price }
data OfferList is Json { offers: List<ShownOffer> }

fn ShownOffer.new(held: Holding, offer: Offer) -> ShownOffer {
  Offer { id, side, units, price } = offer
  ShownOffer { id, trader: held.grant.trader, side, units, price }
}

fn list(caller: SignedIn<Text>, request: Request, week: Week) -> OfferList {
  database.read(request, state => {
    viewer = access.viewer_for(caller)
    _ = error.found(state.status(week))

    var offers = List<ShownOffer>()
    for row in state.holdings.all().under(week) {
      held = access.read_sealed(state, viewer, week, row.value()) else continue
      offers.append(held.offers.map(offer => ShownOffer(held, offer)))
    }

    OfferList { offers }
  })
}

fn seal(caller: SignedIn<Text>, request: Request, week: Week, new: NewOffer) -> Response {
  database.write(request, caller, (state, tx) => {
    var held = holding_to_change(state, tx, week)
    offer = Offer { id: tx.new_id(), side: new.side, units: new.units, price: new.price }
    held.seal(offer) catch problem { fail explain(problem) }
    state.holdings.put((week, tx.user_id), Private(tx.user_id, held))
    Created(ShownOffer(held, offer)).respond()
  })
}

fn explain(problem: OfferError) -> error.Error {
  match problem {
    :too_many_offers =>
      error.conflict("A trader may have {max_offers} offers in a round.", code: "too_many_offers")
    :trades_with_self =>
      error.conflict("Your bids have to be below your asking prices.", code: "trades_with_self")
    :over_allowance =>
      error.conflict("You'd be offering more than your allowance.", code: "over_allowance")
  }
}

fn withdraw(caller: SignedIn<Text>, request: Request, week: Week, id: Str) -> Response {
  database.write(request, caller, (state, tx) => {
    var held = holding_to_change(state, tx, week)
    if not held.withdraw(id) { fail error.not_found() }
    state.holdings.put((week, tx.user_id), Private(tx.user_id, held))
    http.empty(204)
  })
}

fn holding_to_change(state: State, tx: Tx, week: Week) -> Holding {
  state.check_open(week)
  access.own_holding(state, tx, week)
    else fail error.forbidden("You have no allowance in this round.", code: "no_allowance")
}
