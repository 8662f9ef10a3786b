// An offer of less support. Its two answers look alike, so that neither seems to be the right one.
import calls
import icons { Icon }
import widgets/toasts
import ../../share/support { Support }
import ../../src/offers { Offer }
import ./support_parts { SupportLevel }

pub view OfferCard(offer: Offer) {
  live decision = calls.deciding_on(offer)

  // The card is gone once this is saved, so a toast says what happened.
  fn answer(accepts: Bool) {
    outcome: Text = if accepts {
      "Your support for {offer.task_name} is now: {offer.to.title}."
    } else {
      "Your support for {offer.task_name} stays the same."
    }

    await Server.offers.answer(@decision.seen, accepts)
    toasts.show(outcome, duration: 20s)
  }

  <article class="card stack offer" aria-label="Offer for {offer.task_name}">
    <p class="eyebrow"><Icon name={icons.footprints}/>"Your choice"</p>
    <h2>"Less support for {offer.task_name}?"</h2>
    <p>"Your last five entries for this task were all fine alone."</p>
    <dl>
      <Level label="Now" support={offer.from}/>
      <Level label="If you say yes" support={offer.to}/>
    </dl>
    <div class="answers">
      <button aria-label="Yes, less support for {offer.task_name}" on.click={await answer(true)}>
        "Yes, less support"
      </button>
      <button aria-label="No, keep it for {offer.task_name}" on.click={await answer(false)}>
        "No, keep it"
      </button>
    </div>
    <p class="small-print">
      "If you say yes, your job coach and supervisor see the new level, so they can tell that the task has gone well. You can go back at any time."
    </p>
    <p class="small-print">"If you say no, nobody is told. You don't have to answer today."</p>
  </article>
}

view Level(label: Str, support: Support) {
  <div>
    <dt>{label}</dt>
    <dd><SupportLevel support={support}/></dd>
    <dd class="small-print">{support.meaning}</dd>
  </div>
}
