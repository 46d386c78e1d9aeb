// Checks a run's history, for the tests of rebuilds and of notices.
import ./network { Ends, Link, Network }
import ./report
import ./samples { model_forest }
import ./script
import ./simulation { Milestone, Outcome }
import ./transport { Conditions }

// Replays the history. Standing links never form a cycle, and end up as each finished part's tree.
pub fn expect_sound_history(outcome: Outcome) {
  var standing = Map<Ends, Link>(), has_changed = false
  for at, entry in outcome.history {
    match entry.milestone {
      :merge(link, _) | :join(link, _, _, _) => {
        expect not standing.has(link.ends())
        standing[link.ends()] = link
        expect model_forest(outcome.parts.size, standing.values()).size == standing.size
      }
      :drop(ends) => expect has_changed and standing.swap_remove(ends) is not none
      :change(change) => {
        has_changed = true
        for turn, link in change.severed().filter(gone => standing.has(gone.ends())) {
          expect outcome.history[at + 1 + turn].milestone == Milestone.drop(link.ends())
        }
      }
      :crash(_) | :recovery(_) => {}
    }
  }

  var unfinished = Set<Int>()
  for site, part in outcome.parts {
    if not outcome.progress[site].is_done() { unfinished.add(part) }
  }

  for link in standing.values() + outcome.links {
    if unfinished.has(outcome.parts[link.low]) { continue }
    expect standing.get(link.ends()) == link and outcome.links.has(link)
  }
}

// The report of a run whose history has been found sound.
pub fn printed(map: Network, lines: Str, conditions: Conditions) -> Text {
  outcome = simulation.run(map, script.parse(lines, map), conditions)
  expect_sound_history(outcome)
  report.describe(map, outcome)
}
