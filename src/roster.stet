// What each site has yet to learn of the script's changes, and whether it has finished.
//
// A site has finished once all three of these hold:
// 1. It has heard that its tree is complete, in the build that it's in.
// 2. It has learned of every change to its own links, notices included.
// 3. No later build has been called for anywhere in its part.
// `finish` notes when the first two are met. No site can tell whether the third is, so `progress`
// adds that when the run is over.
import ./agenda { Tick, Time }
import ./messages { Build }
import ./network { Site }
import ./script { Incident, changes_in }

// How far a site has got by the end of a run.
pub type Progress =
  | outdated  // it's still in a build from before its part's last change
  | building
  | finished(Time)
  | retired

// The site no longer holds anything up.
pub fn Progress.is_done(self) -> Bool {
  claim result == (self is not :outdated | :building)

  self is :finished(_) | :retired
}

pub fn Progress.finished_at(self) -> Time? {
  if self is :finished(time) { time } else { none }
}

// What one site has yet to learn.
data Backlog {
  latest: Tick,   // of the last change to its links
  build: Build?,  // the one that it has to start over in, or none if it has only notices
}

pub type Roster {
  backlogs: Map<Site, Backlog> = Map(),
  finished_at: List<Time?>,  // for each site
  settled: Tick = 0,  // a change can't be learned of until its tick is settled
  pub readonly rebuilders: List<Site> = [],  // the ends of this tick's changes, apart from notices
  notified: List<Site> = [],  // the ends of this tick's notices
}
  // A site with something to learn hasn't finished.
  claim every site, time in @finished_at { time is none or not @backlogs.has(site) }

pub fn Roster.new(site_count: Size) -> Roster {
  Roster { finished_at: List.filled(site_count, none) }
}

// One of the site's links has changed, so it has to start over in the build of this tick.
pub fn Roster.post_change(edit self, site: Site, tick: Tick) {
  @unfinish(site)
  @backlogs[site] = Backlog { latest: tick, build: tick }
  @rebuilders.push(site)
}

pub fn Roster.post_notice(edit self, site: Site, tick: Tick) {
  @unfinish(site)
  @backlogs[site] = Backlog { latest: tick, build: @due_build(site) }
  @notified.push(site)
}

// The build that the site has yet to start over in.
pub fn Roster.due_build(self, site: Site) -> Build? { (try @backlogs.get(site)).build }

pub fn Roster.must_start_over(self, site: Site) -> Bool { @due_build(site) is not none }

// A site can't act between a change that it has to start over for and the end of that tick's lines.
pub fn Roster.awaits_settling(self, site: Site) -> Bool {
  @due_build(site) is some(build) and build > @settled
}

// The script has no more lines for this tick. Returns the sites that should now catch up if they're
// up, in that order. A notified site that has to start over is left out, since it's either among
// this tick's rebuilders or still down.
pub fn Roster.settle(edit self, tick: Tick) -> List<Site> {
  @settled = tick
  notified = replace(edit @notified, []).filter(site => not @must_start_over(site))
  replace(edit @rebuilders, []) + notified
}

// The site learns of its settled changes. Returns the build that it has to start over in, if any.
// That's the build of its latest change, however late it hears, so it doesn't begin another.
pub fn Roster.catch_up(edit self, site: Site) -> Build? {
  require not @awaits_settling(site)

  backlog = try @backlogs.swap_remove(site)
  if backlog.latest > @settled { @backlogs[site] = Backlog { ..backlog, build: none } }
  backlog.build
}

// The site knows that its tree is complete. That counts from when it also has nothing to learn.
pub fn Roster.finish(edit self, site: Site, now: Time) {
  if @finished_at[site] is none and not @backlogs.has(site) { @finished_at[site] = now }
}

pub fn Roster.unfinish(edit self, site: Site) { @finished_at[site] = none }

// For each site, how far it got. `parts` has its part of the final network, and `builds` the build
// that it's in.
pub fn Roster.progress(
  self,
  incidents: [Incident],
  parts: [Site],
  builds: [Build],
) -> List<Progress> {
  claim result.size == parts.size
  claim if changes_in(incidents).is_empty() { not result.has(:outdated) }
  claim every site, stage in result {
    if stage is :finished(time) {
      @finished_at.get(site) == some(time) and not @backlogs.has(site)
    }
  }

  // An outdated site is let off some of the referee's checks, so only a line of the script can make
  // it so. A change that's later than any build its end has been called to was only a notice.
  var called_for = List<Build>.filled(parts.size, 0), retired = Set<Site>()
  for incident in incidents {
    :change(change) = incident.what else continue
    if change is :retire(site, _) { retired.add(site) }
    for site in change.ends() {
      if incident.tick <= (@due_build(site) else builds[site]) {
        called_for[parts[site]] = incident.tick
      }
    }
  }

  List<Progress>.filled_by(parts.size, site => {
    if retired.has(site) { return :retired }
    if builds[site] < called_for[parts[site]] { return :outdated }
    if @finished_at[site] is some(time) { :finished(time) } else { :building }
  })
}
