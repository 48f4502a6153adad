// A shot has two versions, the original and the copy, and the hints look at both in the same way.
import ./hint_rules
import ./pixels { Frame, frame }
import ./regions { Region, Regions }
import ./shot { Drawing }

// One version's drawings. `found` has the regions of each.
pub type Version { pub readonly drawings: [Drawing], pub readonly found: List<Regions> }
  claim regions.are_of(@found, @drawings)

pub spec fn Version.frames(self) -> [Frame] { pixels.frames(@drawings, @found) }
pub spec fn Version.frame(self, index: Int) -> Frame { frame(@drawings[index], @found[index]) }

pub fn Version.new(drawings: [Drawing]) -> Version {
  claim result.drawings == drawings

  Version { drawings, found: drawings.map(drawing => regions.find(drawing)) }
}

// Turns the original into the copy, whose drawings are `filled`. Regions take a lot of time and
// memory, so a drawing that no fill has changed keeps the ones that it has.
pub fn Version.into_copy(take self, filled: [Drawing]) -> Version {
  proved require filled.size == @drawings.size
  claim result.drawings == filled

  drawings = @drawings
  var found = take @found
  for i, drawing in filled {
    // The regions so far are the copy's, and the rest are still the original's.
    invariant found.size == filled.size and every k, each in found {
      each.describes(if k < i { filled[k] } else { drawings[k] })
    }

    if drawing != drawings[i] { found[i] = regions.find(drawing) }
  }

  Version { drawings: filled, found }
}

// Ask this of the copy. Returns what a region of either version has become there, or become a part
// of, in drawing `index`.
pub fn Version.after_filling(self, index: Size, region: Region) -> Region {
  claim index < @found.size and hint_rules.after_filling(region, @frame(index)) == result

  @found[index].at(@drawings[index], region.first) else panic("no run has moved")
}
