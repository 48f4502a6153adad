// Compares each drawing with those on either side, and finds the colors that change suddenly.
import ./matching { Covers }
import ./palette { Number }
import ./regions { Region, Regions }
import ./shot { Shot }

// - `flicker`: the region has one other color in both neighboring drawings, so it's likely wrong.
// - `change`: it had another color in the drawing before, and either could be the wrong one.
pub type Kind = flicker | change

// `here` is the color in this drawing, and `elsewhere` the color that it was compared with.
pub data Suspect { kind: Kind, region: Region, here: Number, elsewhere: Number }

// `links[i]` is between the drawings `i` and `i + 1`.
type Comparison { shot: read Shot, found: List<Regions>, links: List<Covers> }

// Returns the suspects in each drawing.
pub fn find(shot: Shot) -> List<List<Suspect>> {
  found = shot.drawings.map(drawing => regions.find(drawing))
  var links = List<Covers>()
  for i in 1..found.size {
    links.push(matching.covers(shot.drawings[i - 1], found[i - 1], shot.drawings[i], found[i]))
  }

  comparison = Comparison { shot, found, links }
  List.filled_by(shot.drawings.size, drawing => comparison.suspects(drawing))
}

fn Comparison.suspects(self, drawing: Size) -> List<Suspect> {
  var suspects = List<Suspect>()
  for index, region in @found[drawing].all {
    if @flicker(drawing, index) is some(elsewhere) {
      suspects.push(Suspect { kind: :flicker, region, here: region.number, elsewhere })
    } else if @change(drawing, index) is some(elsewhere) {
      suspects.push(Suspect { kind: :change, region, here: region.number, elsewhere })
    }
  }

  suspects
}

fn Comparison.number(self, drawing: Size, index: Size) -> Number {
  @found[drawing].all[index].number
}

// Ink is left out, since lines are thin and cross other regions whenever they move.
fn Comparison.is_other_color(self, a: Number, b: Number) -> Bool {
  a != b and not @shot.palette.is_ink(a) and not @shot.palette.is_ink(b)
}

// Returns the color that the region has on both sides, if that isn't its color here.
fn Comparison.flicker(self, drawing: Size, index: Size) -> Number? {
  if drawing == 0 or drawing == @found.size - 1 { return none }
  before = @number(drawing - 1, try @links[drawing - 1].earlier_match(index))
  after = @number(drawing + 1, try @links[drawing].later_match(index))
  if before == after and @is_other_color(@number(drawing, index), before) { before } else { none }
}

// Returns the color that the region had before, if it has changed. Going back to the right color
// after a flicker doesn't count.
fn Comparison.change(self, drawing: Size, index: Size) -> Number? {
  if drawing == 0 { return none }
  earlier = try @links[drawing - 1].earlier_match(index)
  if @flicker(drawing - 1, earlier) is not none { return none }
  before = @number(drawing - 1, earlier)
  if @is_other_color(@number(drawing, index), before) { before } else { none }
}
