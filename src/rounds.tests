// A slow model of how fragments grow, by Boruvka's method: in each round, every fragment takes its
// cheapest way out. Timing changes when a fragment joins another, but never which link it takes or
// at what level, so round n describes the sites' fragments at level n.
import ./network { Link, Network, Site }
import ./samples { rank }

// A fragment at `level` took this link, from its site `from`. It's a merge if the fragment beyond
// took it too, and then only the lower end's choice is listed.
pub data Choice { link: Link, from: Site, level: Size, is_merge: Bool }

// `cores[level][site]` names the site's fragment at that level. It's none at level 0, and above the
// last level of the site's part.
pub data Growth { choices: List<Choice>, cores: List<List<Link?>> }

pub fn model_growth(map: Network) -> Growth {
  var growth = Growth { choices: [], cores: [List.filled(map.site_count(), none)] }
  var groups = List.filled_by(map.site_count(), site => site)
  loop {
    choices = round(map.links, groups, growth.cores.size - 1)
    if choices.is_empty() { return growth }
    for choice in choices {
      (kept, dropped) = (groups[choice.link.low], groups[choice.link.high])
      groups = groups.map(group => if group == dropped { kept } else { group })
    }

    growth.cores.push(groups.map(group => {
      choices.first_where(choice => choice.is_merge and groups[choice.link.low] == group)?.link
    }))

    growth.choices += choices
  }
}

fn round(links: [Link], groups: [Int], level: Size) -> List<Choice> {
  ways_out = List.filled_by(groups.size, group => way_out(links, groups, group))
  links.filter_map(link => {
    takers = [link.low, link.high].filter(site => ways_out[groups[site]] == link)
    some(Choice { link, from: try takers.first(), level, is_merge: takers.size == 2 })
  })
}

fn way_out(links: [Link], groups: [Int], group: Int) -> Link? {
  leaving = links.filter(link => (groups[link.low] == group) != (groups[link.high] == group))
  leaving.min_by(link => rank(link))
}
