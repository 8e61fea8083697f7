// The frame that a beach's card, a try's card and the logbook's summary share.
import browser
import ./score { Points }

pub view Card(label: Str, total: Int, heading: Str, out_of: Str, children: view()) {
  <section
    id="score"
    class="panel scorecard"
    aria-label={label}
    tabindex="-1"
    on.mount={offer_focus(element)}
  >
    <div id="verdict" class="verdict">
      <strong class="total">"{total}"</strong>
      <div>
        <h2>{heading}</h2>
        <p>{out_of}</p>
      </div>
    </div>
    children()
  </section>
}

// In a narrow window a card is below the sand, and `autofocus` would scroll the sand off the
// screen.
fn offer_focus(card: HTMLElement) {
  if document.query_selector(":focus") is none { card.focus(prevent_scroll: true) }
}

// The card of one mix, whether it's the walk's or a try.
pub view MixCard(total: Points, children: view()) {
  <Card
    label="Score"
    total={total}
    heading={verdict(total)}
    out_of="out of 100, with every grain counted once"
  >
    children()
  </Card>
}

table verdict(total: Points) -> Str {
  100     => "The very same sand"
  90..=99 => "A parrotfish couldn't tell"
  75..=89 => "From just along the shore"
  60..=74 => "The same island, at least"
  else    => "From another ocean"
}
