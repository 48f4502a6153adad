// What the `follow` hints have to say, in terms of pixels. The claims in following.stet,
// repeated_hints.stet and checker.stet hold the code to this, so it mustn't call their helpers.
part proofs/follow_rules

import ./changes { InPlaceHint }
import ./fill_rules { is_paint }
import ./following { FollowHint }
import ./hint_rules { after_filling }
import ./palette { Palette }
import ./pixels { Frame, is_ink }
import ./regions { Region }
import ./timing { Slot }
import ./twin_rules { has_twin, only_moves }

// A drawing's stand-in and its hold's two neighbors, in the original, with the options of the
// check.
pub spec data Scene {
  before: Frame,
  here: Frame,
  after: Frame,
  colors: Palette,
  limit: Int,
  reach: Int,
}

// Returns none if the hold lacks a neighbor.
pub spec fn scene(shot: [Frame], slot: Slot, colors: Palette, limit: Int, reach: Int) -> Scene? {
  hold = slot.hold
  if not 0 < hold.first <= slot.stand_in <= hold.last < shot.size - 1 { return none }
  Scene {
    before: shot[hold.first - 1],
    here: shot[slot.stand_in],
    after: shot[hold.last + 1],
    colors,
    limit,
    reach,
  }
}

// Neither neighbor has a twin of region `index` with its entry, but both have one with `paint`.
pub spec fn Scene.is_wrong_color(self, index: Int, paint: Int) -> Bool {
  @here.found.all.get(index) is some(region)
    and region.pixels >= @limit
    and not is_ink(@colors, region.number)
    and not has_twin(@here, index, @before, region.number, @reach)
    and not has_twin(@here, index, @after, region.number, @reach)
    and is_paint(@colors, paint)
    and has_twin(@here, index, @before, paint, @reach)
    and has_twin(@here, index, @after, paint, @reach)
}

// Patch `index` of the neighbor before has a twin with its paint in the neighbor after, and none
// here. This leaves out the rest of what makes it lost.
pub spec fn Scene.is_missing(self, index: Int) -> Bool {
  @before.found.all.get(index) is some(patch)
    and patch.pixels >= @limit
    and is_paint(@colors, patch.number)
    and has_twin(@before, index, @after, patch.number, 2 * @reach)
    and not has_twin(@before, index, @here, patch.number, @reach)
}

pub spec fn Scene.bears_out(self, hint: FollowHint) -> Bool {
  opaque
  if hint.kind == :wrong_color {
    any index, region in @here.found.all {
      region == hint.here and @is_wrong_color(index, hint.before.number)
    }
  } else {
    is_paint(@colors, hint.here.number)
      and any index, patch in @before.found.all { patch == hint.before and @is_missing(index) }
  }
}

// Each hint is true, and each wrong color has one.
pub spec fn Scene.is_told_by(self, hints: [FollowHint]) -> Bool {
  opaque
  (every hint in hints { @bears_out(hint) }) and every index, region in @here.found.all {
    every paint: u16 {
      if @is_wrong_color(index, paint) {
        any hint in hints { hint.kind == :wrong_color and hint.here == region }
      }
    }
  }
}

pub spec fn are_the_hints(hints: [FollowHint], maybe: Scene?) -> Bool {
  if maybe is some(view) { view.is_told_by(hints) } else { hints.size == 0 }
}

// ## What reaches the painter

// The hint gives `region`'s entry here and `other` on either side, for the same region of the copy.
pub spec fn says_the_same(hint: InPlaceHint, region: Region, other: Int, filled: Frame) -> Bool {
  hint.here.number == region.number
    and hint.before.number == other
    and after_filling(hint.here, filled) is some(now)
    and after_filling(region, filled) == now
}

// The region has a `follow` line, or another hint says that it should have a paint that its twins
// have.
spec fn Scene.is_listed(
  self,
  index: Int,
  followed: [FollowHint],
  in_place: [InPlaceHint],
  filled: Frame,
) -> Bool {
  @here.found.all.get(index) is some(region)
    and ((any hint in followed { hint.kind == :wrong_color and hint.here == region })
      or any other in in_place {
        @is_wrong_color(index, other.before.number)
          and says_the_same(other, region, other.before.number, filled)
      })
}

// Rule 9 of NOTES.md. The region only moves, and has the `right` paint on either side but not here.
spec fn Scene.is_moving_slip(self, index: Int, right: Int) -> Bool {
  @here.found.all.get(index) is some(region)
    and region.pixels >= @limit
    and not is_ink(@colors, region.number)
    and is_paint(@colors, right)
    and only_moves(@here, index, @before, right, @reach)
    and only_moves(@here, index, @after, right, @reach)
    and not has_twin(@here, index, @before, region.number, @reach)
    and not has_twin(@here, index, @after, region.number, @reach)
}

// Rule 10. The region that the hint calls wrong or lost has only moved, and has kept its entry.
spec fn Scene.is_false_alarm(self, hint: FollowHint) -> Bool {
  if hint.kind == :wrong_color {
    any index, region in @here.found.all {
      region == hint.here
        and (only_moves(@here, index, @before, region.number, @reach)
          or only_moves(@here, index, @after, region.number, @reach))
    }
  } else {
    any index, patch in @before.found.all {
      patch == hint.before and only_moves(@before, index, @here, patch.number, @reach)
    }
  }
}

// `followed` and `in_place` are one drawing's, and `filled` is the copy of its hold's first
// drawing.
pub spec fn Scene.reaches_the_list(
  self,
  followed: [FollowHint],
  in_place: [InPlaceHint],
  filled: Frame,
) -> Bool {
  opaque
  (every hint in followed { @bears_out(hint) and not @is_false_alarm(hint) })
    and every index in 0..@here.found.all.size {
      every paint: u16 {
        if @is_wrong_color(index, paint) or @is_moving_slip(index, paint) {
          @is_listed(index, followed, in_place, filled)
        }
      }
    }
}

// `kept` has only some of `followed`, and the in-place hints tell of each wrong color that it
// lacks.
pub spec fn lose_nothing(
  kept: [FollowHint],
  followed: [FollowHint],
  in_place: [InPlaceHint],
  filled: Frame,
) -> Bool {
  (every hint in kept { followed.has(hint) }) and every hint in followed {
    hint.kind != :wrong_color
      or kept.has(hint)
      or any other in in_place { says_the_same(other, hint.here, hint.before.number, filled) }
  }
}
