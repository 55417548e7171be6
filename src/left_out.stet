// Decides which stops would wreck a least-squares fit, such as an approach that was aborted a meter
// short. The fit and the verdicts are made without them, but they're still drawn and counted.
import ./pose { Tolerance }
import ./searches/far_pairings
import ./searches/repeats
import ./searches/splits
import ./searches/strays
import ./searches/visitors
import ./trial { Stop }

pub data LeftOut {
  wild: Set<Stop>,
  visits: Set<Stop>,  // the wild stops that are a robot's or a dock's only ones
  off: Set<Stop>,     // the stops of the pairings that are far off, which aren't wild
}

// These are the five searches, in order. What one finds has no say in the later ones.
pub fn LeftOut.of(stops: [Stop], tolerance: Tolerance) -> LeftOut {
  // 1. A robot's or a dock's only stop, if it's far from all the others.
  visits = visitors.find(stops, tolerance)

  // 2. The stops that are far from their pairing's passes.
  settled = splits.find(stops, visits, tolerance).union(visits)
  var rest = without(stops, settled)

  // 3. The stops that are far from where the rest of their group puts them.
  var strayed = strays.find(rest, tolerance)

  // 4. Whole pairings that are that far off. A stray can make its pairing look off, so the strays
  // had to be found first. But a pairing that's off can outvote good stops, and make strays of
  // them. So if there is one, the strays are found again without it.
  off = far_pairings.find(rest, strayed, tolerance)
  if not off.is_empty() {
    rest = without(rest, off)
    strayed = strays.find(rest, tolerance)
  }

  // 5. The stops that are far from their own repeats.
  odd = repeats.find(rest, strayed, tolerance)
  LeftOut { wild: strayed.union(odd).union(settled), visits, off }
}

pub fn LeftOut.has(self, stop: Stop) -> Bool { @wild.has(stop) or @off.has(stop) }

// Returns those of these stops that have a say in offsets and blame.
pub fn LeftOut.evidence(self, stops: [Stop]) -> List<Stop> {
  claim result == stops.filter(stop => not @has(stop))

  stops.filter(stop => not @has(stop))
}

pub fn without(stops: [Stop], dropped: Set<Stop>) -> List<Stop> {
  claim result == stops.filter(stop => not dropped.has(stop))

  stops.filter(stop => not dropped.has(stop))
}
