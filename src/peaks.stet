// One link's rises, kept so that the highest since any tick is quick to find.
import ./agenda { Tick }
import ./changes { Notice }
import ./network { Price }

pub type Peaks {
  unbeaten: List<Notice> = [],  // those that are higher than every later one
  pub readonly all: ProofOnly<List<Notice>> = proof_only([]),
}
  claim every peak in @unbeaten { @all.has(peak) }
  claim every rise in @all {
    any peak in @unbeaten { peak.tick >= rise.tick and peak.price >= rise.price }
  }

  claim every later, peak in @unbeaten {
    every earlier in 0..later {
      @unbeaten[earlier].tick <= peak.tick and @unbeaten[earlier].price > peak.price
    }
  }

pub fn Peaks.new() -> Peaks { Peaks {} }

pub fn Peaks.add(edit self, rise: Notice) {
  require rise.tick >= (@unbeaten.last()?.tick else 0)
  claim @all == old @all + [rise]

  @unbeaten.truncate(@unbeaten.partition_point(peak => peak.price > rise.price))
  @unbeaten.push(rise)
  @all = proof_only(@all + [rise])
}

pub fn Peaks.highest_after(self, tick: Tick) -> Price? {
  claim every rise in @all {
    rise.tick <= tick or (result is some(price) and rise.price <= price)
  }

  claim if result is some(price) {
    any rise in @all { rise.tick > tick and rise.price == price }
  }

  @unbeaten.get(@unbeaten.partition_point(peak => peak.tick <= tick))?.price
}

test "the highest rise after a tick is found, even among ties" (steps: List<(Bool, u8)>) {
  var peaks = Peaks(), rises = List<Notice>(), tick = 1
  for (is_later, price) in steps {
    if is_later { tick += 1 }
    rises.push(Notice { tick, price })
    peaks.add(Notice { tick, price })
  }

  for build in 0..=tick {
    later = rises.filter(rise => rise.tick > build)
    expect peaks.highest_after(build) == later.map(rise => rise.price).max()
  }
}
