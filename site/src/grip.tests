// An eight-hour shift, in a row where each hour is ten pixels wide.
const row = Track { high: 16, thumb: :units(8) }

fn pointer_at(x: Int, y: Int, is_finger: Bool = true) -> PointerEvent {
  PointerEvent { x: F64(x), client_x: F64(x), client_y: F64(y), width: 240.0, touch: is_finger }
}

// Each value that the shift takes, as a pointer lands at `x`, goes through these offsets from
// there, and is lifted. The browser then sends a click, which is the worst that it could do.
fn values(start: Int, x: Int, path: [(Int, Int)], is_finger: Bool = true) -> List<Int> {
  var event = pointer_at(x, 0, is_finger: is_finger)
  var grip = Grip(row, start, event)
  var changes: List<Int?> = [grip.move(event)]
  for (right, down) in path {
    event = pointer_at(x + right, down, is_finger: is_finger)
    changes.push(grip.move(event))
  }

  changes.push(grip.lift(event))
  changes.push(grip.click())
  changes.filter_map(change => change)
}

test "a finger that sets off up or down changes nothing, however it wobbles or goes on" (
  start: u8,
  x: u8,
  wobbles: List<(i8, i8)>,
  slant: i8,
  later: List<(i8, i8)>,
) {
  path = wobbles.map(((right, down)) => (Int(right % 16), Int(down % 16)))
    + [(Int(slant % 17), each(-16, 16))]
    + later.map(((right, down)) => (Int(right), Int(down)))
  expect values(start % 17, x % 241, path).is_empty()
}

test "a short swipe up or down changes nothing" {
  expect values(8, 20, [(each(-5, 0, 5), each(-5, 5, 15))]).is_empty()
}

test "a bar moves by the distance dragged, and stops at the ends" (
  pick: u8,
  along: u8,
  pixels: i16,
  is_finger: Bool,
) {
  (start, distance) = (Int(pick % 17), Int(pixels % 300))
  ended = values(start, 10 * start + 1 + along % 79, [(distance, 0)], is_finger: is_finger).last()
    else start
  expect (10 * ended - (10 * start + distance).clamp(0, 160)).abs() <= 5
}

test "a press beside the bar brings its middle there, and a drag goes on from that" {
  is_finger = each(false, true)
  expect values(0, 190, [], is_finger: is_finger) == [15]
  expect values(0, 190, [(-20, 0), (-30, 9)], is_finger: is_finger).ends_with([13, 12])
}

test "a touch that only stops the page scrolling has no click, and changes nothing" {
  var grip = Grip(row, 0, pointer_at(190, 0))
  expect grip.move(pointer_at(190, 0)) is none and grip.lift(pointer_at(190, 0)) is none
  expect grip.move(pointer_at(100, 0)) is none
}

test "another finger doesn't move the bar, or end the drag" {
  var grip = Grip(row, 0, pointer_at(40, 0))
  other = PointerEvent { ..pointer_at(200, 0), id: 2 }
  expect grip.move(other) is none and grip.lift(other) is none
  expect grip.move(pointer_at(70, 0)) == 3
}

test "a thumb that's between two steps stays there when it's pressed" {
  press = pointer_at(103, 0, is_finger: false)
  var grip = Grip(Track { high: 234, step: 15, thumb: :pixels(6.0) }, 100, press)
  expect grip.move(press) is none and grip.lift(press) is none
}
