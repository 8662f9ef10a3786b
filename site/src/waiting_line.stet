// Points from the top of her check-in to whatever awaits her. It's there even when nothing does, so
// that an offer can't push down a button that she's about to press.
pub view WaitingLine(offer_count: Int, visit_count: Int, has_answer: Bool, canceled_count: Int) {
  live has_any = offer_count > 0 or visit_count > 0 or has_answer or canceled_count > 0

  <p class="waiting" class.has-any={@has_any} role="status">
    <span>
      if @has_any { "For you:" } else { "Nothing is waiting for you." }
    </span>
    if offer_count > 0 {
      <a href="#offers">{offer_count.with_noun("offer", "offers")}</a>
    }
    if visit_count > 0 {
      <a href="/visits">{visit_count.with_noun("visit", "visits")}</a>
    }
    if has_answer { <a href="/visits">"1 answer"</a> }
    if canceled_count > 0 { <a href="/visits">"{canceled_count} canceled"</a> }
  </p>
}
