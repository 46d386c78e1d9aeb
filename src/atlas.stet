// A network in which each site's own links can be looked up.
import ./network { Link, Network, Site, links_at }

// The links are grouped by site at the first lookup. A run with no change makes none, and so is
// spared a second copy of every site's list.
pub type Atlas { pub readonly map: Network, by_site: List<List<Link>> = [] }
  claim every site, own in @by_site { own == links_at(@map.links, site) }

// A caller that has already grouped the links by site can hand them over.
pub fn Atlas.new(take map: Network, take by_site: List<List<Link>> = []) -> Atlas {
  proved require every site, own in by_site { own == links_at(map.links, site) }

  Atlas { map, by_site }
}

// Cheapest first.
pub fn Atlas.own_links(edit self, site: Site) -> List<Link> {
  claim result == links_at(@map.links, site)

  if @by_site.is_empty() { @by_site = links_by_site(@map) }
  @by_site[site]
}

pub fn links_by_site(map: Network) -> List<List<Link>> {
  claim result.size == map.site_count()
  claim every site, own in result { own == links_at(map.links, site) }

  var own_links = List.filled(map.site_count(), List<Link>())
  for at, link in map.links {
    invariant every site, own in own_links { own == links_at(map.links[..at], site) }

    own_links[link.low].push(link)
    own_links[link.high].push(link)
  }

  own_links
}
