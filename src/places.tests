import ./ceilings { Span }
import ./helpers { box }

test "corridors that meet make one frontage, even if each is too short for the door" {
  corridors = [box(0, 4, 2, 5), box(2, 0, 4, 5), box(5, 4, 8, 5), box(9, 4, 13, 5)]
  expect frontages(corridors, 4)
    == [Frontage { left: 0, right: 4 }, Frontage { left: 9, right: 13 }]
}

// A bay from 10 to 50, whose span is from 30 to 32 and is 10 above the line.
fn place_for(area: Area, least: Length, left: Coordinate, right: Coordinate) -> Rect? {
  bay = Bay { left: 10, right: 50, span: Span { left: 30, right: 32, height: 15 } }
  leftmost_in(bay, 5, [Frontage { left, right }], Request { area, least, door: 3 })
}

test "a place slides left until it would lose its span, its bay or its door" {
  expect place_for(91, 1, 0, 60) == box(21, 5, 31, 15)
  expect place_for(300, 1, 0, 60) == box(10, 5, 40, 15)
  expect place_for(100, 1, 38, 60) == box(31, 5, 41, 15)
}

test "a front is never shorter than the least side, or than the door" {
  expect place_for(1, 10, 0, 60) == box(21, 5, 31, 15)
  expect place_for(1, 1, 0, 60) == box(28, 5, 31, 15)
}

test "there's no place if the bay is too small, or the door is out of reach" {
  expect place_for(401, 1, 0, 60) is none
  expect place_for(1, 11, 0, 60) is none
  expect place_for(100, 1, 39, 60) is none
  expect place_for(100, 1, 0, 23) is none
}
