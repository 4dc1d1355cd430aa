// The geometry of the world map: where the land and the cities are, and where it's night.
import ./coastlines { coastlines }
import ./rules/cities { City }
import ./rules/hours { day }

pub data Point { x: F64, y: F64 }

// The map is drawn in degrees, from its top left corner. It leaves out the poles and the
// mid-Pacific.
const west = -146.0
const north = 76.0
pub const width = 324.0
pub const height = 136.0

const dot_spacing = 2.0

// The latitude at which the January sun is overhead.
const sun_latitude = -22.0

fn locate(longitude: F64, latitude: F64) -> Point {
  Point { x: longitude - west, y: north - latitude }
}

pub const lisbon = locate(-9.1, 38.7)

pub table place_of(city: City) -> Point {
  :san_francisco => locate(-122.4, 37.8)
  :mexico_city   => locate(-99.1, 19.4)
  :sao_paulo     => locate(-46.6, -23.5)
  :berlin        => locate(13.4, 52.5)
  :cairo         => locate(31.2, 30.0)
  :mumbai        => locate(72.9, 19.1)
  :jakarta       => locate(106.8, -6.2)
  :tokyo         => locate(139.7, 35.7)
  :sydney        => locate(151.2, -33.9)
}

// A path of lines across the land, which the style sheet strokes as rows of dots.
pub const land: Text = coastlines.map(text => hatch(read_ring(text))).join("")

fn read_ring(text: Str) -> List<Point> {
  text.words().list().map(pair => {
    numbers =
      pair.split(',').list().map(part => part.to_float() else panic("a coastline is mistyped"))
    locate(numbers[0], numbers[1])
  })
}

fn hatch(ring: [Point]) -> Text {
  var path = "", y = dot_spacing / 4.0
  while y < height {
    for ends in crossings(ring, y).chunks(2) {
      first_dot = (ends[0] / dot_spacing).ceil() * dot_spacing
      if first_dot < ends[1] { path.add("M{first_dot} {y}H{ends[1].to_fixed(1)}") }
    }

    y += dot_spacing
  }

  path
}

// Where a ring crosses a horizontal line, from left to right.
fn crossings(ring: [Point], y: F64) -> List<F64> {
  var found = List<F64>()
  for i, a in ring {
    b = ring[(i + 1) % ring.size]
    if (a.y < y) != (b.y < y) { found.push(a.x + (b.x - a.x) * (y - a.y) / (b.y - a.y)) }
  }

  found.sort_with((a, b) => a < b)
  found
}

// How far down the map the night reaches at `x`. In January it covers the North Pole.
fn edge_of_night(x: F64, now: Int) -> F64 {
  sun_longitude = 180.0 - 360.0 * F64(now % day) / F64(day)
  hour_angle = (x + west - sun_longitude).to_radians()
  north - (-hour_angle.cos() / sun_latitude.to_radians().tan()).atan().to_degrees()
}

// The outline of the night. It overhangs the map, so that its soft edge only shows at dusk and
// dawn.
pub fn night(now: Int) -> Text {
  var path = "M{width + 20.0} -80H-20"
  for step in 0..=91 {
    x = F64(step) * 4.0 - 20.0
    path.add("L{x} {edge_of_night(x, now).to_fixed(1)}")
  }

  path
}

// A curve from Lisbon to a city.
pub fn route_to(city: City) -> Text {
  end = place_of(city)
  bend = Point {
    x: (lisbon.x + end.x) / 2.0,
    y: (lisbon.y + end.y) / 2.0 - (end.x - lisbon.x).abs() / 4.0,
  }

  "M{lisbon.x} {lisbon.y}Q{bend.x} {bend.y} {end.x} {end.y}"
}

test "it's light in every city at its noon, and dark at its midnight" (city: City) {
  place = place_of(city)
  expect place.y > edge_of_night(place.x, day + day / 2 - city.offset)
  expect place.y < edge_of_night(place.x, day - city.offset)
}

test "the January sun rises in Lisbon at about eight" {
  expect lisbon.y < edge_of_night(lisbon.x, 7 * 60 + 45)
  expect lisbon.y > edge_of_night(lisbon.x, 8 * 60 + 15)
}
