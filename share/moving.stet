// What moving a water hole to another area does to the locations that have already been fixed.
//
// A location that was fixed around the water hole has to keep its cover and still include it, so it
// grows to take in both areas. If it were the only one to grow, a report of that wider place would
// point at it. So, as in blurring, whole areas and whole regions are widened together.
import ./park { Place }

// Where a water hole was, and where it now is.
pub data Move { from: Place, to: Place }
  where from is :hole(_, _, id) and to is :hole(_, _, same_id) and id == same_id

pub fn Move.new_place(self, hole: Place) -> Place {
  if hole == @from { @to } else { hole }
}

// The narrowest place that holds both areas.
pub fn Move.common_place(self) -> Place {
  region = @from.parent().parent()
  if region.contains(@to) { region } else { :park }
}

// The two areas that are widened, or the two regions if it's moved between them.
pub fn Move.sides(self) -> (Place, Place) {
  (left, joined) = (@from.parent(), @to.parent())
  if left.parent() == joined.parent() { (left, joined) } else { (left.parent(), joined.parent()) }
}

// This isn't told where the animal was seen, so two that were fixed alike still are afterwards.
pub fn Move.new_fixed_place(self, fixed: Place) -> Place {
  // It keeps each water hole that it covered, and never narrows.
  claim every hole: Place {
    if hole is :hole(_, _, _) and fixed.contains(hole) { result.contains(@new_place(hole)) }
  }

  claim if fixed == @from { result == @to } else { result.contains(fixed) }

  // It's only widened to the narrowest place that holds both areas.
  claim result == fixed or fixed == @from or every place: Place {
    if place.contains(@from.parent())
        and place.contains(@to.parent())
        and @from.parent() != @to.parent() {
      place.contains(result)
    }
  }

  if fixed is :hole(_, _, _) { return @new_place(fixed) }

  (left, joined) = @sides()
  if left.contains(fixed) or joined.contains(fixed) { @common_place() } else { fixed }
}
