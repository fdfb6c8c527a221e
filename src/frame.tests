import ./samples { coarse_at, fine_at }

test "wheels mesh when their spacing is within a millimeter of their radii" {
  wheel = fine_at(20, 300, 300)
  expect wheel.meshes(fine_at(30, 400, 300)) and wheel.meshes(fine_at(30, 360, 380))
  expect wheel.meshes(fine_at(30, 371, 371))  // 100.4 mm
  expect not wheel.meshes(fine_at(30, 401, 300)) and not wheel.meshes(fine_at(30, 399, 300))
  expect coarse_at(20, 300, 300).meshes(coarse_at(30, 450, 300))
}

test "wheels of different pitches or layers don't mesh" {
  expect not fine_at(20, 300, 300).meshes(coarse_at(20, 400, 300))
  expect not fine_at(20, 300, 300).meshes(fine_at(30, 400, 300, 2))
}

test "wheels in a layer have to mesh or stay clear" {
  wheel = fine_at(20, 300, 300)
  expect find_fault([], [wheel, fine_at(30, each(400, 408), 300)]) is none
  expect find_fault([], [wheel, fine_at(30, each(300, 399, 401, 407), 300)]) is some(:clashes(_, _))
  expect find_fault([], [wheel, coarse_at(20, 400, 300)]) is some(:clashes(_, _))
  expect find_fault([], [wheel, wheel]) is some(:clashes(_, _))
  expect find_fault([], [wheel, fine_at(30, 300, 300, 2)]) is none
}

test "a wheel has to clear the shafts of every layer, and the fixed ones" {
  wheel = fine_at(50, 300, 300)
  expect find_fault([], [wheel, fine_at(8, 409, 300, 2)]) is none
  expect find_fault([], [wheel, fine_at(8, 408, 300, 2)]) is some(:covers_shaft(_, _))
  expect find_fault([Point { x: 300, y: 300 }, Point { x: 300, y: 409 }], [wheel]) is none
  expect find_fault([Point { x: 300, y: 408 }], [wheel]) is some(:covers_shaft(_, _))
}

test "a wheel's teeth have to stay inside the frame" {
  expect find_fault([], [fine_at(50, 104, 104), fine_at(50, 896, 696)]) is none
  (x, y) = each((103, 400), (897, 400), (500, 103), (500, 697))
  expect find_fault([], [fine_at(50, x, y)]) is some(:sticks_out(_))
}

test "a coarse wheel's teeth stand 6 mm beyond its radius" {
  wheel = coarse_at(20, 66, 300)
  expect find_fault([Point { x: 137, y: 300 }], [wheel]) is none
  expect find_fault([Point { x: 136, y: 300 }], [wheel]) is some(:covers_shaft(_, _))
  expect find_fault([], [coarse_at(20, 65, 300)]) is some(:sticks_out(_))
  expect find_fault([], [wheel, coarse_at(20, 198, 300)]) is none
  expect find_fault([], [wheel, coarse_at(20, 197, 300)]) is some(:clashes(_, _))
}

test "a clash says how to mend it" {
  fault = find_fault([], [fine_at(20, 300, 300), fine_at(30, 403, 300)]) else panic("they clash")
  expect "{fault.describe()}"
    == "The fine 20 at (300, 300) in layer 1 hits the fine 30 at (403, 300) in layer 1. They're 103 mm apart, mesh at 100 mm, and clear each other at 108 mm."
}

test "wheels that only just clash aren't said to be far enough apart" {
  // They're 87.97 mm apart.
  fault = find_fault([], [fine_at(20, 100, 100), fine_at(20, 187, 113)]) else panic("they clash")
  expect "{fault.describe()}".ends_with(
    "They're 87.9 mm apart, mesh at 80 mm, and clear each other at 88 mm."
  )
}

fn number_after(message: Str, words: Str) -> F64? {
  rest = try message.cut_text(words).1
  rest.cut(' ').0.to_float()
}

test "a clash's own numbers show that the wheels neither mesh nor clear each other" {
  pivot = each(fine_at(8, 400, 400), fine_at(20, 400, 400), coarse_at(12, 400, 400))
  gear = Gear { teeth: each(8, 21), pitch: each(Pitch.all) }
  for x in 400..520 {
    for y in 400..520 {
      other = Mount { gear, at: Point { x, y }, layer: 1 }
      if pivot.fits_beside(other) { continue }

      message = "{Fault.clashes(pivot, other).describe()}"
      apart = number_after(message, "They're ") else panic("it gives their spacing")
      expect (apart - F64(pivot.at.squared_distance(other.at)).sqrt()).abs() < 0.1
      expect number_after(message, "each other at ") is some(clear) and apart < clear
      if number_after(message, "mesh at ") is some(mesh) { expect (apart - mesh).abs() >= 1.0 }
    }
  }
}

test "a wheel that fits on no fixed shaft can still have a place" {
  gear = Gear { teeth: 120, pitch: :coarse }  // It reaches 366 mm, and needs 371 to a shaft.
  expect find_place([], gear) == Point { x: 366, y: 366 }

  // Each pair leaves it just one corner of the points that keep it inside the frame.
  ((x, side_x), (y, side_y)) = (each((366, 737), (634, 263)), each((366, 737), (434, 63)))
  expect find_place([Point { x: side_x, y }, Point { x, y: side_y }], gear) == Point { x, y }
  expect find_place([Point { x: 500, y: 400 }, Point { x: 510, y: 400 }], gear) is none
}

test "the most teeth are the most that fit anywhere, on a fixed shaft or not" {
  expect most_teeth([], each(Pitch.all)) == 120

  // The best place is a corner. At (264, 264), a coarse 86 is 272 mm from a shaft, and needs 269.
  crowded = [Point { x: 500, y: 400 }, Point { x: 510, y: 400 }]
  expect most_teeth(crowded, :coarse) == 86 and most_teeth(crowded, :fine) == 120
}
