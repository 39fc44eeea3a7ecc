// Turns a family tree and the age limits into rules about its births and deaths.
import graph
import ./bounds { Fact, Rule }
import ./dates { Event, Year }
import ./family { Tree }
import ./labels { WrittenDate }
import ./narrowing { Narrowed }

pub type Age = Int where 1 <= it <= 9999

// An age is one year minus another, whatever the months.
pub data Limits { min_parent_age: Age, max_parent_age: Age, max_lifespan: Age, about: Year }

// Each person has two events.
pub fn event_id(person: Int, event: Event) -> Int { 2 * person + Int(event) }
pub fn person_of(id: Int) -> Int { id / 2 }

// Why a rule holds, where `from` and `to` are the people whose events it links.
pub type Reason =
  | born_first    // `from` was born before dying
  | lifespan      // `from` didn't live too long
  | old_enough    // `from` was old enough to have `to`
  | young_enough  // `to` was young enough to have `from`
  | parent_alive  // `to` lived long enough to have `from`
  | spouse_alive  // `to` lived long enough to marry `from`

pub data Link { reason: Reason, rule: Rule }

fn link(reason: Reason, from: Int, to: Int, limits: Limits) -> Link {
  (first, second, gap): (Event, Event, Int) = match reason {
    :born_first => (:birth, :death, 0)
    :lifespan => (:death, :birth, -limits.max_lifespan)
    :old_enough => (:birth, :birth, limits.min_parent_age)
    :young_enough => (:birth, :birth, -limits.max_parent_age)
    :parent_alive => (:birth, :death, -1)  // A father can die in the year before a birth.
    :spouse_alive => (:birth, :death, 0)
  }

  Link { reason, rule: Rule { from: event_id(from, first), to: event_id(to, second), gap } }
}

fn links_in(tree: Tree, limits: Limits) -> List<Link> {
  var links = List<Link>()
  for person in 0..tree.people.size {
    links.push(link(:born_first, person, person, limits))
    links.push(link(:lifespan, person, person, limits))
  }

  for family in tree.families {
    for parent in family.parents {
      for child in family.children {
        links.push(link(:old_enough, parent, child, limits))
        links.push(link(:young_enough, child, parent, limits))
        links.push(link(:parent_alive, child, parent, limits))
      }

      for spouse in family.parents {
        if spouse != parent { links.push(link(:spouse_alive, parent, spouse, limits)) }
      }
    }
  }

  links
}

// Finds links that lead from an event back to a later year for itself, as they do when someone is
// drawn as their own ancestor.
fn find_circle(event_count: Int, links: [Link]) -> List<Link>? {
  network = graph.Network.from_edges(event_count, links.map(each => (each.rule.from, each.rule.to)))
    else panic("every link is between two people's events")
  costs = links.map(each => i32(-each.rule.gap))
  _ = network.bellman_ford(List.filled_by(event_count, event => event), costs) catch circle {
    return circle.edges.map(edge => links[edge])
  }

  none
}

fn people_linked(link: Link) -> (Int, Int) {
  (one, other) = (person_of(link.rule.from), person_of(link.rule.to))
  (min(one, other), max(one, other))
}

pub data PersonDate { person: Int, written: WrittenDate }

// The rules and facts that `narrowed` refers to are `links` and `dates`. Each of the `circles` is
// impossible whatever the dates, and its relationships aren't in `links`.
pub data Timeline {
  limits: Limits,
  dates: List<PersonDate>,
  links: List<Link>,
  circles: List<List<Link>>,
  narrowed: Narrowed,
}

pub fn work_out(tree: Tree, limits: Limits) -> Timeline {
  event_count = 2 * tree.people.size
  var links = links_in(tree, limits), circles = List<List<Link>>()
  while find_circle(event_count, links) is some(circle) {
    related = Set.of(circle.map(people_linked))
    links.retain(
      each => each.reason is :born_first | :lifespan or not related.has(people_linked(each))
    )
    circles.push(circle)
  }

  var all = List<PersonDate>()
  for index, person in tree.people {
    for written in person.dates { all.push(PersonDate { person: index, written }) }
  }

  facts = all.map(each => Fact {
    event: event_id(each.person, each.written.date.event),
    span: each.written.date.span(limits.about),
  })

  narrowed = narrowing.narrow(event_count, links.map(each => each.rule), facts)
  Timeline { limits, dates: all, links, circles, narrowed }
}
