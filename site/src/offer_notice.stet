// An invitation, as the person who was invited sees it.
import calls
import ../../src/family { Offer }

pub view OfferNotice(offer: Offer) {
  live decision = calls.deciding_on(offer)

  <div class="alert primary">
    <div class="row">
      <p>
        match offer.seat {
          :parent => "{offer.sender} has invited you to answer as a parent of {offer.child_name}."
          :young_person => "Are you {offer.child_name}? {offer.sender} has invited you to give your own answers."
        }
      </p>
      <button class="primary end" on.click={await Server.family.accept(@decision.seen)}>
        "Accept"
      </button>
      <button on.click={await Server.family.decline(offer.child_id)}>"Decline"</button>
    </div>
  </div>
}
