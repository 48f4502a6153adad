// The lemmas behind the claims in twins.stet.
part of twins

spec fn are_in_order(marks: [Mark]) -> Bool {
  every j in 0..marks.size {
    every i in 0..j {
      marks[i].y < marks[j].y or (marks[i].y == marks[j].y and marks[i].x <= marks[j].x)
    }
  }
}

// Each mark is at the center of a shape that has this entry.
spec fn are_true(marks: [Mark], all: [Shape], number: Int) -> Bool {
  every mark in marks {
    mark.index < all.size
      and all[mark.index].region.number == number
      and all[mark.index].center == Point { x: mark.x, y: mark.y }
  }
}

spec fn is_marked(marks: Map<Number, List<Mark>>, shape: Shape, index: Int) -> Bool {
  marks.get(shape.region.number) is some(own) and any mark in own { mark.index == index }
}

// What the search says of shapes is true of their regions.
pub proof fn search_is_right(from: Shapes, first: Frame, to: Shapes, second: Frame, reach: Int) {
  require from.are_of(first), to.are_of(second)
  claim every a, shape in from.all {
    every number: Number {
      to.include_twin(shape, number, reach) == twin_rules.has_twin(first, a, second, number, reach)
    }
  }

  prove every a, one in from.all {
    every b, other in to.all {
      one.is_twin_of(other, reach) == are_twins(first, a, second, b, reach)
    }
  } by {
    shapes.twins_by_shapes(one, first, a, other, second, b, reach)
  }
}
