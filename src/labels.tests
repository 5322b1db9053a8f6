const frame = Area { left: 0.0, top: 0.0, right: 255.0, bottom: 255.0 }

test "a label steps aside from a line, and stays centered" {
  line = Area { left: 0.0, top: 90.0, right: 255.0, bottom: 102.0 }
  expect place(Spot { x: 100.0, y: 100.0 }, 40.0, 10.0, frame, [line])
    == Area { left: 80.0, top: 107.0, right: 120.0, bottom: 117.0 }
}

test "a full plot has no room" {
  expect place(Spot { x: 100.0, y: 100.0 }, 40.0, 10.0, frame, [frame]) is none
}

test "labels stay in the frame and off each other" (anchors: [(u8, u8); 4]) {
  var taken = List<Area>()
  for (x, y) in anchors {
    area =
      place(Spot { x: F64(x), y: F64(y) }, 100.0, 20.0, frame, taken) else panic("there's room")
    expect area.left >= 0.0 and area.top >= 0.0 and area.right <= 255.0 and area.bottom <= 255.0
    expect taken.all(
      other => (other.left - area.left).abs() >= 100.0 or (other.top - area.top).abs() >= 20.0
    )
    taken.push(area)
  }
}
