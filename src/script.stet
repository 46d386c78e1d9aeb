// Reads a script of crashes, recoveries and changes to the network.
import ./agenda { Tick }
import ./changes { Change }
import ./input { BadLine, whole_number }
import ./network { Link, Network, Price, Site, SiteNumber, find_site, link_between }

pub type Happening = crash(Site) | recover(Site) | change(Change)
pub data Incident { tick: Tick, what: Happening }

// The last that the script does to this site is to crash it.
pub spec fn is_left_down(incidents: [Incident], site: Int) -> Bool {
  last = incidents.last() else return false
  match last.what {
    :crash(other) if other == site => true
    :recover(other) if other == site => false
    else => is_left_down(incidents[..incidents.size - 1], site)
  }
}

// For each site, whether it's down once all of these incidents have happened.
pub fn left_down(incidents: [Incident], site_count: Size) -> List<Bool> {
  claim result.size == site_count
  claim every site, is_down in result { is_down == is_left_down(incidents, site) }

  var down = List.filled(site_count, false)
  for incident in incidents {
    match incident.what {
      :crash(site) => down[site] = true
      :recover(site) => down[site] = false
      :change(_) => {}
    }
  }

  down
}

pub fn changes_in(incidents: [Incident]) -> List<Change> {
  claim result.is_empty() == every incident in incidents { incident.what is not :change(_) }

  incidents.filter_map(incident => if incident.what is :change(change) {
    some(change)
  } else {
    none
  })
}

// What a line asks for, before it's checked against the network at its turn.
type Request =
  | crash(Site)
  | recover(Site)
  | link(Site, Site, Price)
  | price(Site, Site, Price)
  | cut(Site, Site)
  | retire(Site)

data Line { number: Int, tick: Tick, request: Request }

// Returns the incidents in order of time. Those at the same tick keep the order of their lines.
pub fn parse(text: Str, map: Network) -> List<Incident> {
  var lines = List<Line>()
  input.each_line(text, (line_number, words) => lines.push(parse_line(words, map, line_number)))
  lines.sort_by(line => line.tick)

  var ledger = Ledger(map), incidents = List<Incident>()
  for line in lines {
    what = ledger.grant(line.request) catch e {
      fail BadLine { line_number: line.number, reason: "{e.reason} at tick {line.tick}" }
    }

    incidents.push(Incident { tick: line.tick, what })
  }

  incidents
}

table Verb | operand_count: Int | usage: Str {
  crash    | 1                  | "TICK crash SITE, or TICK recover SITE"
  recover  | 1                  | "TICK crash SITE, or TICK recover SITE"
  link     | 3                  | "TICK link SITE SITE PRICE"
  price    | 3                  | "TICK price SITE SITE PRICE"
  cut      | 2                  | "TICK cut SITE SITE"
  retire   | 1                  | "TICK retire SITE"
}

fn parse_line(words: [Str], map: Network, line_number: Int) -> Line {
  verb = Verb.all.first_where(known => words.get(1) == known.name) else fail BadLine {
    line_number,
    reason: "expected {Verb.crash.usage}, or a change: link, price, cut or retire",
  }

  operands = words[2..]
  if operands.size != verb.operand_count {
    fail BadLine { line_number, reason: "expected {verb.usage}" }
  }

  tick = whole_number(words[0], "a tick", line_number)
  sites = operands.first_items(2).map(word => parse_site(word, map, line_number))
  request: Request = match verb {
    :crash => :crash(sites[0])
    :recover => :recover(sites[0])
    :link => :link(sites[0], sites[1], whole_number(operands[2], "a price", line_number))
    :price => :price(sites[0], sites[1], whole_number(operands[2], "a price", line_number))
    :cut => :cut(sites[0], sites[1])
    :retire => :retire(sites[0])
  }

  Line { number: line_number, tick, request }
}

fn parse_site(word: Str, map: Network, line_number: Int) -> Site {
  number = whole_number(word, "a site", line_number)
  find_site(map.numbers, number)
    else fail BadLine { line_number, reason: "site {number} isn't in the price list" }
}

type Status = up | down | retired
data Refusal { reason: Text }

// The network as the lines so far have left it.
type Ledger {
  numbers: List<SiteNumber>,
  statuses: List<Status>,
  prices: List<Map<Site, Price>>,  // for each site, by neighbor
}

fn Ledger.new(map: Network) -> Ledger {
  var ledger = Ledger {
    numbers: map.numbers,
    statuses: List.filled(map.site_count(), Status.up),
    prices: List.filled(map.site_count(), Map<Site, Price>()),
  }

  for link in map.links { ledger.put(link) }
  ledger
}

fn Ledger.grant(edit self, request: Request) -> Happening {
  match request {
    :crash(site) => {
      @set_status(site, :down)
      :crash(site)
    }
    :recover(site) => {
      @set_status(site, :up)
      :recover(site)
    }
    :link(a, b, price) => {
      if @find_link(a, b) is not none {
        fail Refusal { reason: "sites {@numbers[a]} and {@numbers[b]} already have a link" }
      }

      if a == b {
        fail Refusal { reason: "site {@numbers[a]} can't be linked to itself" }
      }

      link = link_between(a, b, price)
      @put(link)
      :change(:add(link))
    }
    :price(a, b, price) => {
      link = @existing_link(a, b)
      @put(Link { ..link, price })
      :change(:reprice(link, price))
    }
    :cut(a, b) => {
      link = @existing_link(a, b)
      @remove(link)
      :change(:cut(link))
    }
    :retire(site) => {
      @set_status(site, :retired)
      links = @prices[site].map((other, price) => link_between(site, other, price))
      for link in links { @remove(link) }
      :change(:retire(site, links.sorted_by(link => (link.low, link.high))))
    }
  }
}

fn Ledger.refuse_retired(self, site: Site) {
  if @statuses[site] == :retired {
    fail Refusal { reason: "site {@numbers[site]} is already retired" }
  }
}

fn Ledger.set_status(edit self, site: Site, status: Status) {
  @refuse_retired(site)
  if @statuses[site] == status {
    fail Refusal { reason: "site {@numbers[site]} is already {status.name}" }
  }

  @statuses[site] = status
}

fn Ledger.find_link(self, a: Site, b: Site) -> Link? {
  for site in [a, b] { @refuse_retired(site) }
  link_between(a, b, try @prices[a].get(b))
}

fn Ledger.existing_link(self, a: Site, b: Site) -> Link {
  @find_link(a, b)
    else fail Refusal { reason: "sites {@numbers[a]} and {@numbers[b]} have no link" }
}

fn Ledger.put(edit self, link: Link) {
  @prices[link.low][link.high] = link.price
  @prices[link.high][link.low] = link.price
}

fn Ledger.remove(edit self, link: Link) {
  @prices[link.low].swap_remove(link.high)
  @prices[link.high].swap_remove(link.low)
}
