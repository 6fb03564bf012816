fn strides(directions: [Direction], steepness: F64 = 1.0) -> List<Int> {
  var stride = Stride.new()
  directions.map(
    direction => stride.next(direction, center: 1000, wobble: 100, steepness: steepness)
  )
}

test "strides double on a slope, up to half of the center" {
  expect strides([:up, :up, :up, :up, :up]) == [100, 200, 400, 500, 500]
}

test "strides halve at each turn, down to half a wobble" {
  expect strides([:up, :up, :up, :down, :up, :down, :up]) == [100, 200, 400, 200, 100, 50, 50]
}

test "a stride doesn't grow straight after a turn" {
  expect strides([:up, :up, :down, :down, :down]) == [100, 200, 100, 100, 200]
}

test "each try after an undone rise is half as long, down to half a wobble" {
  var stride = Stride.new(), distance = 0
  for _ in 0..3 {
    distance = stride.next(:up, center: 1000, wobble: 100, steepness: 1.0)
  }

  tries = List.filled_by(4, _ => {
    stride.turn_back(:down, distance)
    distance = stride.next(:up, center: 1000, wobble: 100, steepness: 1.0)
    distance
  })

  expect tries == [200, 100, 50, 50]
}

test "a fall straight after an undone rise doesn't grow" {
  var stride = Stride.new()
  expect stride.next(:up, center: 1000, wobble: 100, steepness: 1.0) == 100
  stride.turn_back(:down, 100)
  expect stride.next(:down, center: 1000, wobble: 100, steepness: 1.0) == 100
}

test "a gentle slope keeps strides short" {
  expect strides([:down, :down, :down], steepness: 0.125) == [100, 125, 125]
  expect strides([:down, :down], steepness: 0.001) == [50, 50]
}
