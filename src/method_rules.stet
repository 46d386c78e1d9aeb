// The terms of the method's claims. Each rule compares a site as it `was` before a step with how it
// is `now`, and `done` is the actions of that step alone. None of this calls the code it judges.
part of method

// The actions that have been added to `earlier`.
pub spec fn since(earlier: [Action], actions: [Action]) -> [Action] {
  actions[min(earlier.size, actions.size)..]
}

// A chosen link stays chosen, and a link that has been tested is never untested again.
pub spec fn keeps_marks(was: [Mark], now: [Mark]) -> Bool {
  now.size == was.size and every edge, mark in was {
    (mark != :chosen or now[edge] == :chosen) and (mark == :untested or now[edge] != :untested)
  }
}

// A site says which links it chooses, so that the referee can judge them all.
spec fn announces_choices(was: State, now: State, done: [Action]) -> Bool {
  every edge, mark in now.marks {
    (mark == :chosen) == (was.marks.get(edge) == :chosen or done.has(:choose(edge)))
  }
}

// Only an `initiate` changes a site's fragment or parent, and it's passed on to every child.
spec fn follows_initiates(was: State, letter: Letter, now: State, done: [Action]) -> Bool {
  :initiate(fragment, _) = letter.message
    else return now.stage.fragment == was.stage.fragment and now.stage.parent == was.stage.parent

  now.stage.fragment == fragment
    and now.stage.parent == letter.edge
    and tells_children(now, letter.message, done)
}

spec fn tells_children(now: State, message: Message, done: [Action]) -> Bool {
  every edge, mark in now.marks {
    if mark == :chosen and now.stage.parent != edge { done.has(:send(edge, message)) }
  }
}

spec fn is_child(state: State, edge: Edge) -> Bool {
  state.marks.get(edge) == :chosen and state.stage.parent != edge
}

// Apart from a welcome, a site only passes on the fragment that it has just entered. It tells that,
// or the end, to none but its children.
spec fn tells_no_others(letter: Letter, now: State, done: [Action]) -> Bool {
  every action in done {
    match action {
      :send(edge, :initiate(fragment, is_searching)) => letter.message is :connect(_)
        or (letter.message == :initiate(fragment, is_searching) and is_child(now, edge))
      :send(edge, :finish) => is_child(now, edge)
      else => true
    }
  }
}

// A lower fragment is taken into this one. An equal one is offered the next level, in a fragment
// that's named after the link between them, whose lower end announces the merge.
spec fn welcomes(was: State, letter: Letter, done: [Action]) -> Bool {
  :connect(level) = letter.message
    else return every action in done { action is not :merge(_, _) | :absorb(_, _, _) }

  (edge, ours) = (letter.edge, was.stage.fragment)
  if level < ours.level {
    offer = Message.initiate(ours, was.stage.phase == :searching)
    return done == [:choose(edge), :absorb(edge, level, ours), :send(edge, offer)]
  }

  core = was.links.get(edge) else return false
  next = Size.of(ours.level + 1) else return false
  reply = Action.send(edge, :initiate(Fragment { level: next, core }, true))
  if was.site == core.low { done == [:merge(edge, next), reply] } else { done == [reply] }
}

// The letter shows that its link has both ends inside the fragment.
spec fn shows_inside(was: State, letter: Letter) -> Bool {
  letter.message == :reject or letter.message == :question(was.stage.fragment)
}

spec fn crosses_question(was: State, letter: Letter) -> Bool {
  letter.message == :question(was.stage.fragment) and was.asked == letter.edge
}

// The letter starts a search, or rules out the link that was being asked about.
spec fn calls_for_question(was: State, letter: Letter) -> Bool {
  letter.message is :initiate(_, true) | :reject or crosses_question(was, letter)
}

spec fn is_cheapest_untested(state: State, edge: Edge) -> Bool {
  state.marks.get(edge) == :untested and every other, mark in state.marks {
    if mark == :untested { not comes_before(state.links[other], state.links[edge]) }
  }
}

// A site asks about its cheapest untested link whenever a question is called for, and only then.
spec fn asks_cheapest(was: State, letter: Letter, now: State, done: [Action]) -> Bool {
  if not calls_for_question(was, letter) {
    asks_nothing(done) and now.asked == if letter.message == :accept { none } else { was.asked }
  } else if now.asked is some(edge) {
    is_cheapest_untested(now, edge)
      and done.last() == :send(edge, :question(now.stage.fragment))
      and asks_nothing(done[..done.size - 1])
  } else {
    asks_nothing(done) and not now.marks.has(:untested)
  }
}

spec fn asks_nothing(done: [Action]) -> Bool {
  every action in done { action is not :send(_, :question(_)) }
}

// An untested link is rejected exactly when it's shown to be inside the fragment.
spec fn rejects_inside(was: State, letter: Letter, now: State) -> Bool {
  every edge, mark in was.marks {
    if mark == :untested {
      (now.marks.get(edge) == :rejected) == (edge == letter.edge and shows_inside(was, letter))
    }
  }
}

// A question gets one true answer, unless it crossed this site's own. Nothing else gets any.
spec fn answers_truly(was: State, letter: Letter, done: [Action]) -> Bool {
  if letter.message is :question(asker) and not crosses_question(was, letter) {
    done == [:send(letter.edge, if asker == was.stage.fragment { :reject } else { :accept })]
  } else {
    every action in done { action is not :send(_, :accept | :reject) }
  }
}

spec fn is_child_report(was: State, letter: Letter) -> Bool {
  letter.message is :report(_) and was.stage.parent != letter.edge
}

// A site hears of a way out from a neighbor that accepts or a child that reports, and forgets them
// all as it enters a new fragment.
spec fn heard_after(heard: [WayOut], was: State, letter: Letter) -> [WayOut] {
  edge = letter.edge
  match letter.message {
    :initiate(_, _) => []
    :accept if was.links.get(edge) is some(link) => heard + [WayOut { link, edge }]
    :report(some(link)) if is_child_report(was, letter) => heard + [WayOut { link, edge }]
    else => heard
  }
}

spec fn is_cheapest_of(heard: [WayOut], best: WayOut?) -> Bool {
  way_out = best else return heard.is_empty()
  heard.has(way_out) and every other in heard { not comes_before(other.link, way_out.link) }
}

// A report is due from each child that has been told to search, including one that joins late.
spec fn counts_reports(was: State, letter: Letter, now: State, done: [Action]) -> Bool {
  searchers = done.count(action => action is :send(_, :initiate(_, true)))
  match letter.message {
    :initiate(_, true) => now.reports_due == searchers
    :connect(level) if level < was.stage.fragment.level =>
      now.reports_due == was.reports_due + searchers
    :report(_) if is_child_report(was, letter) => now.reports_due == was.reports_due - 1
    else => now.reports_due == was.reports_due
  }
}

// The letter leaves the site with no answer and no report to wait for.
spec fn ends_search(was: State, letter: Letter, now: State) -> Bool {
  (calls_for_question(was, letter) or letter.message == :accept or is_child_report(was, letter))
    and now.asked is none
    and now.reports_due == 0
}

// A site reports its best way out to its parent as soon as its search ends, and no sooner.
spec fn reports_best(was: State, letter: Letter, now: State, done: [Action]) -> Bool {
  if ends_search(was, letter, now) {
    now.stage.parent is some(parent) and done == [:send(parent, :report(now.best?.link))]
  } else {
    every action in done { action is not :send(_, :report(_)) }
  }
}

// The phase says whether a search is under way, which decides what waits and who joins it.
spec fn searches_until_done(was: State, letter: Letter, now: State) -> Bool {
  if ends_search(was, letter, now) { return now.stage.phase == :idle }
  match letter.message {
    :initiate(_, is_searching) => now.stage.phase == if is_searching { :searching } else { :idle }
    else => now.stage.phase == was.stage.phase
      or now.stage.phase == :finished
      or (now.stage.phase is :connecting(_) and has_won(was, letter))
  }
}

// The site is told to take its best way out, or learns that the core's other end has none as cheap.
spec fn has_won(was: State, letter: Letter) -> Bool {
  match letter.message {
    :change_root => true
    :report(theirs) => was.stage.parent == letter.edge
      and was.best is some(ours)
      and if theirs is some(link) { comes_before(ours.link, link) } else { true }
    else => false
  }
}

// Only the winner moves to connect, and only along its best way out.
spec fn takes_best(was: State, letter: Letter, now: State, done: [Action]) -> Bool {
  if not has_won(was, letter) {
    return every action in done {
      action is not :send(_, :connect(_) | :change_root)
        and (action is not :choose(_) or letter.message is :connect(_))
    }
  }

  edge = was.best?.edge else return false
  if was.marks.get(edge) == :chosen { return done == [:send(edge, :change_root)] }
  done == [:choose(edge), :send(edge, :connect(was.stage.fragment.level))]
    and now.stage.phase == :connecting(edge)
}

// A site finishes just when it's told to, or neither end of the core has a way out.
spec fn finishes_last(was: State, letter: Letter, now: State, done: [Action]) -> Bool {
  has_no_way_out =
    letter.message == :report(none) and was.stage.parent == letter.edge and was.best is none
  if has_no_way_out or letter.message == :finish {
    now.stage.phase == :finished and tells_children(now, :finish, done)
  } else {
    (now.stage.phase != :finished or was.stage.phase == :finished)
      and every action in done { action is not :send(_, :finish) }
  }
}
