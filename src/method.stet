// One site's part in the method of Gallager, Humblet and Spira (1983): what it does with each
// message that it's ready for. It knows nothing of the network but its own links.
import ./messages { Edge, Fragment, Letter, Message, Stage }
import ./network { Link, Price, Site, comes_before, in_order, is_aligned }

part method_rules

// What a site asks the world to do, or tells it about.
pub type Action =
  | send(Edge, Message)
  | choose(Edge)  // this link is in the tree
  | merge(Edge, level: Size)  // two equal fragments became one, with this link as its core
  | absorb(Edge, level: Size, Fragment)  // a fragment of a lower level joined this one

pub type Mark = untested | chosen | rejected

// A link that leaves the fragment, and which of this site's own links leads toward it.
data WayOut { link: Link, edge: Edge }

pub type State {
  pub readonly site: Site,
  pub readonly links: List<Link>,
  pub readonly marks: List<Mark>,
  pub readonly stage: Stage,
  best: WayOut? = none,
  asked: Edge? = none,  // the link whose question hasn't been answered yet
  reports_due: Size = 0,
  first_untested: Size = 0,
}
  // A site holds only links of its own, cheapest first, and never gains or loses one.
  claim every link in @links { link.low == @site or link.high == @site }
  claim in_order(@links) and @marks.size == @links.size
  claim every method { @site == old @site }
  claim every method except [raise] { @links == old @links }

  // A site's level never falls. That rests on the check in `enter`.
  claim every method { @stage.fragment.level >= old @stage.fragment.level }

  // A chosen link stays chosen, and no search has to look before `first_untested` again.
  claim every method { keeps_marks(old @marks, @marks) }
  claim every edge, mark in @marks { edge >= @first_untested or mark != :untested }
  claim if @stage.phase is :connecting(edge) { @marks.get(edge) == :chosen }

pub fn State.new(site: Site, take links: List<Link>) -> State {
  proved require every link in links { link.low == site or link.high == site }
  claim result.site == site and is_permutation(result.links, old links)
  claim result.stage.phase == :asleep and result.stage.fragment.level == 0
  claim every mark in result.marks { mark == :untested }
  claim if in_order(old links) { result.links == old links }

  links.sort_with((a, b) => a.is_cheaper_than(b))
  marks = List.filled(links.size, Mark.untested)
  stage = Stage { fragment: Fragment { level: 0, core: none }, phase: :asleep, parent: none }
  State { site, links, marks, stage }
}

// A site that's alone needs no search, since all of its links lead out.
pub fn State.wake(edit self, edit actions: List<Action>) {
  claim (old actions).is_prefix_of(actions)
  claim announces_choices(old self, self, since(old actions, actions))

  // The first choice is the site's cheapest link, and waking again does nothing.
  claim if old @stage.phase != :asleep {
    identical(self, old self) and actions == old actions
  } else if @links.is_empty() {
    @stage.phase == :finished and actions == old actions
  } else {
    actions == old actions + [:choose(0), :send(0, :connect(@stage.fragment.level))]
      and @stage.phase == :connecting(0)
  }

  // Waking rejects no link, and changes nothing but the phase and that first choice.
  claim every edge, mark in old @marks { @marks[edge] != :rejected or mark == :rejected }
  claim @stage == Stage { ..old @stage, phase: @stage.phase }
  claim @best == old @best and @asked == old @asked and @reports_due == old @reports_due

  if @stage.phase != :asleep { return }
  if @links.is_empty() { @finish(edit actions) } else { @connect(0, edit actions) }
}

pub fn State.handle(edit self, letter: Letter, edit actions: List<Action>) {
  proved require not @stage.must_wait(letter)
  claim (old actions).is_prefix_of(actions)
  claim announces_choices(old self, self, since(old actions, actions))
  claim follows_initiates(old self, letter, self, since(old actions, actions))
  claim tells_no_others(letter, self, since(old actions, actions))
  claim welcomes(old self, letter, since(old actions, actions))
  claim asks_cheapest(old self, letter, self, since(old actions, actions))
  claim rejects_inside(old self, letter, self)
  claim answers_truly(old self, letter, since(old actions, actions))
  claim counts_reports(old self, letter, self, since(old actions, actions))
  claim reports_best(old self, letter, self, since(old actions, actions))
  claim searches_until_done(old self, letter, self)
  claim takes_best(old self, letter, self, since(old actions, actions))
  claim finishes_last(old self, letter, self, since(old actions, actions))

  // Fragments never unite over a link that this site hasn't chosen.
  claim if letter.message is :connect(_) { @marks.get(letter.edge) == :chosen }

  // Whatever ways out the site has heard of in this search, `best` stays the cheapest of them.
  claim every heard: List<WayOut> {
    if is_cheapest_of(heard, old @best) {
      is_cheapest_of(heard_after(heard, old self, letter), @best)
    }
  }

  edge = letter.edge
  match letter.message {
    :connect(level) => if level < @stage.fragment.level {
      @absorb(edge, level, edit actions)
    } else {
      @merge(edge, edit actions)
    }
    :initiate(fragment, is_searching) => @enter(fragment, edge, is_searching, edit actions)
    :question(asker) => @answer(edge, asker, edit actions)
    :accept => {
      @asked = none
      @consider(WayOut { link: @links[edge], edge })
      @report_if_done(edit actions)
    }
    :reject => {
      @reject(edge)
      @ask_next(edit actions)
    }
    :report(theirs) => if @stage.parent == edge {
      @decide(theirs, edit actions)
    } else {
      @reports_due -= 1
      if theirs is some(link) { @consider(WayOut { link, edge }) }
      @report_if_done(edit actions)
    }
    :change_root => @follow_best(edit actions)
    :finish => @finish(edit actions)
  }
}

// Takes up a link's higher price, unless it has been tested or would move to another edge. The same
// price changes nothing.
pub fn State.raise(edit self, link: Link, price: Price) {
  require price >= link.price
  claim is_aligned(old @links, @links) and identical(self, State { ..old self, links: @links })
  claim every edge, was in old @links {
    @links[edge] == was or (was == link and @links[edge].price == price)
  }

  raised = Link { ..link, price }
  edge = @links.partition_point(own => own.is_cheaper_than(link))
  if @links.get(edge) == link
      and @marks[edge] == :untested
      and beats(raised, @links.get(edge + 1)) {
    @links[edge] = raised
  }
}

// The cheapest way out that this search has found, at the price that it was found at.
pub fn State.way_out(self) -> Link? { @best?.link }

fn State.choose(edit self, edge: Edge, edit actions: List<Action>) {
  @marks[edge] = :chosen
  actions.push(:choose(edge))
}

fn State.connect(edit self, edge: Edge, edit actions: List<Action>) {
  @choose(edge, edit actions)
  @stage.phase = :connecting(edge)
  actions.push(:send(edge, :connect(@stage.fragment.level)))
}

// Both ends of the new core do this, and each starts the search in the other's half.
fn State.merge(self, edge: Edge, edit actions: List<Action>) {
  core = @links[edge]
  level = @stage.fragment.level + 1
  if @site == core.low { actions.push(:merge(edge, level)) }
  actions.push(:send(edge, :initiate(Fragment { level, core }, true)))
}

// A newcomer needn't search if this site has reported, because what it reported was cheaper than
// the newcomer's link, which is the newcomer's cheapest way out.
fn State.absorb(edit self, edge: Edge, level: Size, edit actions: List<Action>) {
  @choose(edge, edit actions)
  actions.push(:absorb(edge, level, @stage.fragment))
  is_searching = @stage.phase == :searching
  if is_searching { @reports_due += 1 }
  actions.push(:send(edge, :initiate(@stage.fragment, is_searching)))
}

fn State.enter(
  edit self,
  fragment: Fragment,
  parent: Edge,
  is_searching: Bool,
  edit actions: List<Action>,
) {
  // No site can prove this alone, since it depends on what the others have done.
  require fragment.level > @stage.fragment.level

  @stage = Stage { fragment, phase: if is_searching { :searching } else { :idle }, parent }
  @best = none
  children = @tell_children(:initiate(fragment, is_searching), edit actions)
  if is_searching {
    @reports_due = children
    @ask_next(edit actions)
  }
}

// Returns how many children there are.
fn State.tell_children(self, message: Message, edit actions: List<Action>) -> Size {
  claim actions.size == old actions.size + result
  claim every action in since(old actions, actions) {
    action is :send(edge, sent) and sent == message and is_child(self, edge)
  }

  var children: Size = 0
  for edge, mark in @marks {
    if mark == :chosen and @stage.parent != edge {
      actions.push(:send(edge, message))
      children += 1
    }
  }

  children
}

// Asks about the cheapest link that may still lead out.
fn State.ask_next(edit self, edit actions: List<Action>) {
  while @first_untested < @marks.size and @marks[@first_untested] != :untested {
    @first_untested += 1
  }

  if @first_untested < @marks.size {
    @asked = @first_untested
    actions.push(:send(@first_untested, :question(@stage.fragment)))
  } else {
    @asked = none
    @report_if_done(edit actions)
  }
}

fn State.answer(edit self, edge: Edge, asker: Fragment, edit actions: List<Action>) {
  if asker != @stage.fragment {
    actions.push(:send(edge, :accept))
    return
  }

  @reject(edge)

  // When two questions cross, each serves as the other's answer.
  if @asked == edge { @ask_next(edit actions) } else { actions.push(:send(edge, :reject)) }
}

// The link stays inside the fragment. It may have been chosen since it was asked about.
fn State.reject(edit self, edge: Edge) {
  if @marks[edge] == :untested { @marks[edge] = :rejected }
}

fn State.consider(edit self, way_out: WayOut) {
  if beats(way_out.link, @best?.link) { @best = way_out }
}

// Any way out beats having none.
fn beats(link: Link, rival: Link?) -> Bool {
  if rival is some(other) { link.is_cheaper_than(other) } else { true }
}

fn State.report_if_done(edit self, edit actions: List<Action>) {
  if @reports_due > 0 or @asked is not none { return }
  @stage.phase = :idle
  parent = @stage.parent else panic("a search starts with a message from the parent")
  actions.push(:send(parent, :report(@best?.link)))
}

// The two ends of the core swap reports, and the one with the cheaper way out takes it.
fn State.decide(edit self, theirs: Link?, edit actions: List<Action>) {
  if @best is some(ours) {
    if beats(ours.link, theirs) { @follow_best(edit actions) }
  } else if theirs is none {
    @finish(edit actions)
  }
}

fn State.follow_best(edit self, edit actions: List<Action>) {
  best = @best else panic("only a site that reported a way out is asked to take it")
  if @marks[best.edge] == :chosen {
    actions.push(:send(best.edge, :change_root))
  } else {
    @connect(best.edge, edit actions)
  }
}

fn State.finish(edit self, edit actions: List<Action>) {
  @stage.phase = :finished
  _ = @tell_children(:finish, edit actions)
}
