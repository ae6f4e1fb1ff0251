// Which strings a pinboard has, and the way that each one goes.
import ../rules/bureaucracy { Bureaucracy, Desk, Rule }
import ./ring { Arrow, Ring }

// A demand that can be waived has a badge on its string.
pub table Kind | sag: F64 {
  demand       | 0.3
  waivable     | 0.3
  carbon       | 0.75
}

pub fn kind_of(desk: Desk, rule: Rule) -> Kind {
  if desk.can_waive(rule) { :waivable } else { :demand }
}

// A card is given by its desk's place in the bureaucracy.
pub data Link { from: Int, to: Int, kind: Kind }

pub fn links_in(bureaucracy: Bureaucracy) -> List<Link> {
  var links = List<Link>()
  for from, issuer in bureaucracy.desks {
    for to, reader in bureaucracy.desks {
      if issuer.copies_to == reader.department { links.push(Link { from, to, kind: :carbon }) }
      for rule in reader.rules {
        if rule.demand != :approval(issuer.department) { continue }
        links.push(Link { from, to, kind: kind_of(reader, rule) })
      }
    }
  }

  links
}

pub fn lay(ring: Ring, links: [Link]) -> Map<Link, Arrow> {
  Map.of(links, link => (link, ring.arrow(link.from, link.to, link.kind.sag)))
}
