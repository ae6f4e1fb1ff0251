// The card on which a case or a career ends. Its sheet also styles the children's first line, their
// list of figures and their row of buttons. Those buttons appear where the Fax button was, so each
// has to be disabled while the line is busy, or it would take the rest of a double click.
import ../scrolling { Card }

pub view EndCard(card: Card, caption: Str, heading: Str, children: view(), ...section) {
  <section id={card.name} ...>
    <p class="caption">{caption}</p>
    <h2 id="heading-{card.name}" tabindex="-1" autofocus={card == scrolling.focused_card}>
      {heading}
    </h2>
    children()
  </section>
}
