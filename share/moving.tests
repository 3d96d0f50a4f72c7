import ./park { hole }

const places: List<Place> = [
  hole(111),
  hole(112),
  :area(1, 11),
  :area(1, 12),
  :area(1, 13),
  :region(1),
  :area(2, 21),
  :area(2, 22),
  :region(2),
  :area(3, 31),
  :region(3),
  :park,
]

test "a move within a region widens just its two areas" {
  move = Move { from: hole(111), to: :hole(1, 12, 111) }
  expect places.map(it => move.new_fixed_place(it).id())
    == [111, 112, 1, 1, 13, 1, 21, 22, 2, 31, 3, 0]
  expect move.new_fixed_place(hole(111)) == :hole(1, 12, 111)
}

test "a move between regions widens just those two, and their areas" {
  move = Move { from: hole(111), to: :hole(2, 21, 111) }
  expect places.map(it => move.new_fixed_place(it).id())
    == [111, 112, 0, 0, 0, 0, 0, 0, 0, 31, 3, 0]
  expect move.new_fixed_place(hole(111)) == :hole(2, 21, 111)
}
