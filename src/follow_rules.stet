// What the `follow` hints have to say, in terms of pixels. The claims in following.stet,
// repeated_hints.stet and checker.stet hold the code to this, so it mustn't call their helpers.
import ./fill_rules { is_paint }
import ./following { Hint }
import ./palette { Palette }
import ./pixels { Frame, is_ink }
import ./timing { Hold }
import ./twin_rules { has_twin }

// A hold's first drawing and its two neighbors, in the original, with the options of the check.
pub spec data Scene {
  before: Frame,
  here: Frame,
  after: Frame,
  colors: Palette,
  limit: Int,
  reach: Int,
}

// Returns none if the hold lacks a neighbor.
pub spec fn scene(shot: [Frame], hold: Hold, colors: Palette, limit: Int, reach: Int) -> Scene? {
  if not 0 < hold.first <= hold.last < shot.size - 1 { return none }
  Scene {
    before: shot[hold.first - 1],
    here: shot[hold.first],
    after: shot[hold.last + 1],
    colors,
    limit,
    reach,
  }
}

// Neither neighbor has a twin of region `index` with its entry, but both have one with `paint`.
pub spec fn Scene.is_wrong_color(self, index: Int, paint: Int) -> Bool {
  @here.found.all.get(index) is some(region)
    and region.pixels >= @limit
    and not is_ink(@colors, region.number)
    and not has_twin(@here, index, @before, region.number, @reach)
    and not has_twin(@here, index, @after, region.number, @reach)
    and is_paint(@colors, paint)
    and has_twin(@here, index, @before, paint, @reach)
    and has_twin(@here, index, @after, paint, @reach)
}

// Patch `index` of the neighbor before has a twin with its paint in the neighbor after, and none
// here. This leaves out the rest of what makes it lost.
pub spec fn Scene.is_missing(self, index: Int) -> Bool {
  @before.found.all.get(index) is some(patch)
    and patch.pixels >= @limit
    and is_paint(@colors, patch.number)
    and has_twin(@before, index, @after, patch.number, 2 * @reach)
    and not has_twin(@before, index, @here, patch.number, @reach)
}

pub spec fn Scene.bears_out(self, hint: Hint) -> Bool {
  opaque
  if hint.kind == :wrong_color {
    any index, region in @here.found.all {
      region == hint.here and @is_wrong_color(index, hint.before.number)
    }
  } else {
    is_paint(@colors, hint.here.number)
      and any index, patch in @before.found.all { patch == hint.before and @is_missing(index) }
  }
}

// Each hint is true, and each wrong color has one.
pub spec fn Scene.is_told_by(self, hints: [Hint]) -> Bool {
  opaque
  (every hint in hints { @bears_out(hint) }) and every index, region in @here.found.all {
    every paint: u16 {
      if @is_wrong_color(index, paint) {
        any hint in hints { hint.kind == :wrong_color and hint.here == region }
      }
    }
  }
}

pub spec fn are_the_hints(hints: [Hint], maybe: Scene?) -> Bool {
  if maybe is some(view) { view.is_told_by(hints) } else { hints.size == 0 }
}
