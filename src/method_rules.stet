// The terms of the method's claims. Each rule compares a site as it `was` before a step with how it
// is `now`, and `done` is the actions of that step alone. None of this calls the code it judges.
part of method

// The actions that have been added to `earlier`.
pub spec fn since(earlier: [Action], actions: [Action]) -> [Action] {
  actions[min(earlier.size, actions.size)..]
}

// A chosen link stays chosen, and a link that has been tested is never untested again.
spec fn keeps_marks(was: [Mark], now: [Mark]) -> Bool {
  now.size == was.size and every edge, mark in was {
    (mark != :chosen or now[edge] == :chosen) and (mark == :untested or now[edge] != :untested)
  }
}

// A site says which links it chooses, so that the referee can judge them all.
spec fn announces_choices(was: State, now: State, done: [Action]) -> Bool {
  every edge, mark in now.marks {
    (mark == :chosen) == (was.marks.get(edge) == :chosen or done.has(:choose(edge)))
  }
}

// Only an `initiate` changes a site's fragment or parent, and it's passed on to every child.
spec fn follows_initiates(was: State, letter: Letter, now: State, done: [Action]) -> Bool {
  :initiate(fragment, _) = letter.message
    else return now.stage.fragment == was.stage.fragment and now.stage.parent == was.stage.parent

  now.stage.fragment == fragment
    and now.stage.parent == letter.edge
    and tells_children(now, letter.message, done)
}

spec fn tells_children(now: State, message: Message, done: [Action]) -> Bool {
  every edge, mark in now.marks {
    if mark == :chosen and now.stage.parent != edge { done.has(:send(edge, message)) }
  }
}

// A lower fragment is taken into this one. An equal one is offered the next level, in a fragment
// that's named after the link between them.
spec fn welcomes(was: State, letter: Letter, done: [Action]) -> Bool {
  :connect(level) = letter.message else return true
  ours = was.stage.fragment
  some(:send(edge, :initiate(offered, is_searching))) = done.last() else return false
  if edge != letter.edge { return false }
  if level < ours.level {
    offered == ours and is_searching == (was.stage.phase == :searching)
  } else {
    offered.level == ours.level + 1 and offered.core == was.links.get(edge) and is_searching
  }
}

// The letter shows that its link has both ends inside the fragment.
spec fn shows_inside(was: State, letter: Letter) -> Bool {
  letter.message == :reject or letter.message == :question(was.stage.fragment)
}

spec fn crosses_question(was: State, letter: Letter) -> Bool {
  letter.message == :question(was.stage.fragment) and was.asked == letter.edge
}

// The letter starts a search, or rules out the link that was being asked about.
spec fn calls_for_question(was: State, letter: Letter) -> Bool {
  letter.message is :initiate(_, true) | :reject or crosses_question(was, letter)
}

spec fn is_cheapest_untested(state: State, edge: Edge) -> Bool {
  state.marks.get(edge) == :untested and every other, mark in state.marks {
    if mark == :untested { not comes_before(state.links[other], state.links[edge]) }
  }
}

// A site asks about its cheapest untested link whenever a question is called for, and only then.
spec fn asks_cheapest(was: State, letter: Letter, now: State, done: [Action]) -> Bool {
  questions = done.count(action => action is :send(_, :question(_)))
  if not calls_for_question(was, letter) {
    questions == 0 and now.asked == if letter.message == :accept { none } else { was.asked }
  } else if now.asked is some(edge) {
    questions == 1
      and done.has(:send(edge, :question(now.stage.fragment)))
      and is_cheapest_untested(now, edge)
  } else {
    questions == 0 and not now.marks.has(:untested)
  }
}

// An untested link is rejected exactly when it's shown to be inside the fragment.
spec fn rejects_inside(was: State, letter: Letter, now: State) -> Bool {
  every edge, mark in was.marks {
    if mark == :untested {
      (now.marks.get(edge) == :rejected) == (edge == letter.edge and shows_inside(was, letter))
    }
  }
}

// A question gets one true answer, unless it crossed this site's own. Nothing else gets any.
spec fn answers_truly(was: State, letter: Letter, done: [Action]) -> Bool {
  if letter.message is :question(asker) and not crosses_question(was, letter) {
    done == [:send(letter.edge, if asker == was.stage.fragment { :reject } else { :accept })]
  } else {
    every action in done { action is not :send(_, :accept | :reject) }
  }
}
