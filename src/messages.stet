// What neighbors say to each other, and when a site isn't ready to hear it.
import ./agenda { Tick }
import ./network { Link }

// A position among one site's own links, which it keeps cheapest first.
pub type Edge = Size

// A fragment of the tree. It's named after its core, the link over which its two halves merged. A
// site that's still alone is at level 0, and has no core.
pub data Fragment { level: Size, core: Link? }

pub type Message =
  | connect(level: Size)                    // this link is my fragment's cheapest way out
  | initiate(Fragment, is_searching: Bool)  // you now belong to this fragment
  | question(Fragment)                      // are you outside this fragment? (the paper's Test)
  | accept                                  // yes, I'm outside it
  | reject                                  // no, I'm in it too
  | report(Link?)                           // the cheapest way out on my side, if there's any
  | change_root                             // the cheapest way out is on your side, so connect
  | finish                                  // there's no way out, so the tree is complete

// Names a build, by the tick of the changes that called for it. The first build's is 0.
pub type Build = Tick

// A message as it travels, with the build that it belongs to.
pub data Stamped { build: Build, message: Message }

// A message, and the link that it came by.
pub data Letter { edge: Edge, message: Message }

pub type Phase =
  | asleep
  | searching         // looking for the cheapest way out on its side of the fragment
  | idle              // it has nothing more to add to this level's search
  | connecting(Edge)  // it has asked to connect over this link
  | finished

// How far a site has got. `parent` is its link toward the core.
pub data Stage { fragment: Fragment, phase: Phase, parent: Edge? }

pub fn Stage.must_wait(self, letter: Letter) -> Bool {
  // Once a site is awake, a question waits exactly while the asker's level is above its own.
  claim if letter.message is :question(asker) and @phase != :asleep {
    result == (asker.level > @fragment.level)
  }

  // A lower fragment is never kept waiting, and no other is let in unless this site chose it too.
  claim if letter.message is :connect(level) and @phase != :asleep {
    (not result) == (level < @fragment.level or @phase == :connecting(letter.edge))
  }

  // A child's report never waits, and the other half's waits just while this half is searching.
  claim if letter.message is :report(_) and @phase != :asleep {
    result == (@parent == letter.edge and @phase == :searching)
  }

  // Any other message waits only for the site to wake, as all of them do.
  claim if letter.message is not :question(_) | :connect(_) | :report(_) or @phase == :asleep {
    result == (@phase == :asleep)
  }

  if @phase == :asleep { return true }
  match letter.message {
    // This site may be in the asker's fragment already, with the news still on its way.
    :question(asker) => asker.level > @fragment.level

    // Equals merge only if both chose this link. Otherwise the asker joins once this side has
    // grown.
    :connect(level) => level >= @fragment.level and @phase != :connecting(letter.edge)

    // The other half's best can't be compared with this half's until that's known.
    :report(_) => @parent == letter.edge and @phase == :searching
    :initiate(_, _) | :accept | :reject | :change_root | :finish => false
  }
}
