import random
import ./changes
import ./network { Ends }
import ./samples { model_forest, random_network, random_script }
import ./script { Incident, changes_in }

// Whether a higher price is a notice depends on the sites, so here it's one at even ticks.
fn is_notice(incident: Incident) -> Bool {
  incident.what is :change(:reprice(link, price)) and price >= link.price and incident.tick % 2 == 0
}

fn model_links(map: Network, incidents: [Incident], build: Build) -> List<Link> {
  earlier = changes_in(incidents.filter(incident => incident.tick <= build))
  var links = copy changes.apply(map, earlier).links, revised = Set<Ends>()
  for incident in incidents.filter(later => later.tick > build) {
    :change(change) = incident.what else continue
    revised.extend(change.severed().map(link => link.ends()))
    :reprice(link, price) = change else continue
    if not is_notice(incident) { revised.add(link.ends()) }
    if not revised.has(link.ends()) and links.find(link) is some(at) { links[at].price = price }
  }

  links
}

test "any build's forest is the model's, however much has changed since" (seed: Int) {
  var rng = random.new(seed)
  map = random_network(edit rng, 6)
  incidents = random_script(edit rng, map).incidents
  var archive = Archive(map), candidates = Set.of(map.links)
  for incident in incidents {
    :change(change) = incident.what else continue
    if change is :add(link) { candidates.add(link) }
    if change is :reprice(link, price) {
      candidates.add(Link { ..link, price })
      if is_notice(incident) { archive.record_rise(link, price) }
    }

    if not is_notice(incident) { archive.record_change(incident.tick, change) }
  }

  for build in Set.of(incidents.map(incident => incident.tick) + [0]) {
    model = model_forest(map.site_count(), model_links(map, incidents, build))
    for link in candidates {
      for end in [link.low, link.high] {
        expect archive.is_in_forest(link, build, end) == model.has(link)
      }
    }
  }
}
