// The pinboard, which shows whose certificate each department wants.
import icons { Icon }
import ../game
import ../geometry
import ../rules/bureaucracy { Desk, Rule }
import ../rules/departments { Department }
import ../words/wording
import ./emblems
import ./ring { Arrow }
import ./strings { Kind, Link }

var is_narrow = false

task follow_window {
  loop {
    @is_narrow = Window.size().0 < 560
    await Window.wait_for(["resize"])
  }
}

live desks = game.bureaucracy.desks
live layout = if @is_narrow { ring.narrow(@desks.size) } else { ring.wide(@desks.size) }
live arrows = strings.lay(@layout, strings.links_in(game.bureaucracy))

fn arrow(issuer: Department, reader: Department, kind: Kind) -> Arrow? {
  from = try @desks.find_where(desk => desk.department == issuer)
  to = try @desks.find_where(desk => desk.department == reader)
  @arrows.get(Link { from, to, kind })
}

pub view Board(selected: Department, on.select: Department) {
  <section class="board" aria-label="Departments">
    <div class="cork" style.font-size="{1300.0 / @layout.width}cqw">
      <svg viewBox="0 0 {@layout.width} {@layout.height}" aria-hidden="true">
        for desk in @desks key desk.department.name {
          <CarbonCopy desk={desk}/>
          for i, rule in desk.rules key i {
            <Demand desk={desk} rule={rule} is_lit={desk.department == selected}/>
          }
        }
        for desk in @desks key desk.department.name {
          for i, rule in desk.rules key i {
            if desk.can_waive(rule) { <WaiverBadge desk={desk} rule={rule}/> }
          }
        }
      </svg>
      for i, desk in @desks key desk.department.name {
        <Card
          department={desk.department}
          index={i}
          is_selected={desk.department == selected}
          on.select={on.select(desk.department)}
        />
      }
    </div>
    <ul class="legend">
      <li><i class="sample"></i>"is wanted by"</li>
      <li><i class="sample dotted"></i>"is copied to"</li>
      <li><Icon name={icons.heart}/>"waived for a friend"</li>
      for offer in game.bureaucracy.offers() key offer.name {
        if @desks.any(
          desk => desk.rules.any(it => it.exempts == offer and it.demand is :approval(_))
        ) {
          <li><Icon name={emblems.of_classification(offer)}/>"for {offer.label}"</li>
        }
      }
    </ul>
  </section>
}

view Demand(desk: Desk, rule: Rule, is_lit: Bool) {
  :approval(issuer) = rule.demand else return
  line = arrow(issuer, desk.department, strings.kind_of(desk, rule)) else return

  <g
    class="demand"
    class.lit={is_lit}
    class.waived={game.branch.is_excused(desk, rule)}
    data-link="{issuer.name} to {desk.department.name}"
  >
    <Thread arrow={line}/>
  </g>
}

// These are drawn after all of the string, so that none is covered.
view WaiverBadge(desk: Desk, rule: Rule) {
  :approval(issuer) = rule.demand else return
  badge = arrow(issuer, desk.department, :waivable)?.badge else return
  emblem = rule.exempts.map(it => emblems.of_classification(it)) else icons.heart

  <g
    class="waiver"
    class.waived={game.branch.is_excused(desk, rule)}
    transform="translate({badge.x} {badge.y})"
  >
    <circle r="12"/>
    <g transform="translate(-8 -8)"><Icon name={emblem} width="16" height="16"/></g>
  </g>
}

view CarbonCopy(desk: Desk) {
  reader = desk.copies_to else return
  line = arrow(desk.department, reader, :carbon) else return

  <g
    class="carbon"
    class.waived={game.branch.enjoys(desk, :loses_copy)}
    data-link="{desk.department.name} to {reader.name}"
  >
    <Thread arrow={line}/>
  </g>
}

view Thread(arrow: Arrow) {
  <polyline points={geometry.outline(arrow.points[..arrow.points.size - 1])}/>
  <path
    d="M 1 0 L -11 -5.5 L -11 5.5 Z"
    transform="translate({arrow.tip.x} {arrow.tip.y}) rotate({arrow.degrees})"
  />
}

view Card(department: Department, index: Int, is_selected: Bool, on.select) {
  live place = @layout.place(index)
  live held = game.branch.certificates.filter(it => it.issuer == department)
  live days_left = @held.map(it => it.days_left(game.branch.today)).max()

  <button
    class="plain index-card from-{department.name}"
    class.held={(@days_left else 0) > 0}
    aria-label={department.label}
    aria-describedby="holding-{department.name}"
    aria-pressed={is_selected}
    style.left="{100.0 * @place.x / @layout.width}%"
    style.top="{100.0 * @place.y / @layout.height}%"
    on.click={on.select()}
  >
    <b><Icon name={emblems.of_department(department)}/>{department.label}</b>
    <span id="holding-{department.name}" class="holding">
      match @days_left {
        none => if department == :payroll { "your goal" } else { "not held" }
        some(0) => "faded"
        some(days) => "{wording.days(days)} left"
      }
    </span>
    if game.branch.friend == department { <Icon class="friend" name={icons.heart}/> }
  </button>
}
