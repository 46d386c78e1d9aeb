// Reads a crash and recovery script. A line is `TICK crash SITE` or `TICK recover SITE`.
import ./changes { Change }
import ./input { BadLine, whole_number }
import ./network { Network, Site, find_site }

pub type Happening = crash(Site) | recover(Site) | change(Change)
pub type Tick = Int where it >= 0
pub data Incident { tick: Tick, what: Happening }

// The last that the script does to this site is to crash it.
pub spec fn is_left_down(incidents: [Incident], site: Int) -> Bool {
  last = incidents.last() else return false
  match last.what {
    :crash(other) if other == site => true
    :recover(other) if other == site => false
    else => is_left_down(incidents[..incidents.size - 1], site)
  }
}

// For each site, whether it's down once all of these incidents have happened.
pub fn left_down(incidents: [Incident], site_count: Size) -> List<Bool> {
  claim result.size == site_count
  claim every site, is_down in result { is_down == is_left_down(incidents, site) }

  var down = List.filled(site_count, false)
  for incident in incidents {
    match incident.what {
      :crash(site) => down[site] = true
      :recover(site) => down[site] = false
      :change(_) => {}
    }
  }

  down
}

pub fn changes_in(incidents: [Incident]) -> List<Change> {
  incidents.filter_map(incident => if incident.what is :change(change) {
    some(change)
  } else {
    none
  })
}

// Returns the incidents in order of time. Those at the same tick keep the order of their lines.
pub fn parse(text: Str, map: Network) -> List<Incident> {
  var lines = List<(Int, Incident)>()
  input.each_line(text, (line_number, words) => {
    lines.push((line_number, parse_incident(words, map, line_number)))
  })

  lines.sort_by(((_, incident)) => incident.tick)
  var is_down = List.filled(map.site_count(), false)
  for (line_number, incident) in lines {
    :crash(site) | :recover(site) = incident.what else continue
    goes_down = incident.what is :crash(_)
    if is_down[site] == goes_down {
      state = if goes_down { "down" } else { "up" }
      reason = "site {map.numbers[site]} is already {state} at tick {incident.tick}"
      fail BadLine { line_number, reason }
    }

    is_down[site] = goes_down
  }

  lines.map(((_, incident)) => incident)
}

fn parse_incident(words: [Str], map: Network, line_number: Int) -> Incident {
  misshapen = BadLine { line_number, reason: "expected TICK crash SITE, or TICK recover SITE" }
  [tick_word, verb, site_word] = words else fail misshapen
  if verb is not "crash" | "recover" { fail misshapen }
  tick = whole_number(tick_word, "a tick", line_number)
  number = whole_number(site_word, "a site", line_number)
  site = find_site(map.numbers, number)
    else fail BadLine { line_number, reason: "site {number} isn't in the price list" }

  Incident { tick, what: if verb == "crash" { :crash(site) } else { :recover(site) } }
}
