// The valley's feeding places, and where they lie.

// The size of the map, in terminal cells.
pub const columns = 54
pub const rows = 17

pub type Column = Int where 0 <= it < columns
pub type Row = Int where 0 <= it < rows
pub data Point { x: Column, y: Row }

// A clearing has no food until the warden plants it with berries.
pub table Kind | title: Str      | is_village: Bool {
  meadow       | "Spring greens" | false
  berries      | "Wild berries"  | false
  pines        | "Pine nuts"     | false
  clearing     | "A clearing"    | false
  orchard      | "Apple trees"   | true
  bins         | "Rubbish bins"  | true
}

// Places are on even rows, which leaves the row above each one for its visitors.
pub table Place | kind: Kind | label: Str | title: Str            | x: Column | y: Row {
  high_pines    | :pines     | "Pines"    | "High Pines"          | 4         | 4
  scree         | :berries   | "Scree"    | "Scree Berries"       | 17        | 4
  tarn          | :meadow    | "Tarn"     | "Tarn Meadow"         | 31        | 4
  crag          | :pines     | "Crag"     | "Crag Pines"          | 45        | 4
  larch         | :meadow    | "Larch"    | "Larch Meadow"        | 2         | 6
  burn          | :clearing  | "Burn"     | "the Old Burn"        | 13        | 6
  ridge         | :berries   | "Ridge"    | "Ridge Berries"       | 28        | 6
  windfall      | :clearing  | "Windfall" | "the Windfall"        | 41        | 6
  bog           | :berries   | "Bog"      | "Bog Berries"         | 6         | 8
  quarry        | :clearing  | "Quarry"   | "the Quarry"          | 20        | 8
  long_meadow   | :meadow    | "Long"     | "Long Meadow"         | 34        | 8
  fox           | :berries   | "Fox"      | "Fox Berries"         | 46        | 8
  stumps        | :clearing  | "Stumps"   | "the Stumps"          | 10        | 10
  camp          | :bins      | "Camp"     | "the campsite bins"   | 30        | 10
  abbey         | :orchard   | "Abbey"    | "the abbey orchard"   | 43        | 10
  widow         | :orchard   | "Widow"    | "the widow's orchard" | 3         | 12
  mill          | :bins      | "Mill"     | "the mill bins"       | 19        | 12
  cider         | :orchard   | "Cider"    | "the cider orchard"   | 36        | 12
  farm          | :bins      | "Farm"     | "the farm bins"       | 8         | 14
  inn           | :bins      | "Inn"      | "the inn's bins"      | 28        | 14
  dairy         | :bins      | "Dairy"    | "the dairy bins"      | 44        | 14
  bakery        | :bins      | "Bakery"   | "the bakery bins"     | 15        | 16
  school        | :bins      | "School"   | "the school bins"     | 35        | 16
}

pub fn Place.point(self) -> Point { Point { x: @x, y: @y } }

// A cell is about twice as tall as it's wide, so a row counts double.
pub fn distance(from: Point, to: Point) -> Size {
  across = Int(from.x) - to.x
  down = 2 * (Int(from.y) - to.y)
  (across * across + down * down).isqrt()
}

pub table Direction | across: Int | down: Int {
  north             | 0           | -1
  south             | 0           | 1
  west              | -1          | 0
  east              | 1           | 0
}

// Returns the next place in that direction, favoring those in a straight line, or this one if
// there's none.
pub fn Place.neighbor(self, direction: Direction) -> Place {
  ahead = Place.all.filter(other => @offset(other, direction).0 > 0)
  ahead.min_by(other => {
    (forward, sideways) = @offset(other, direction)
    if direction.down == 0 { forward + 12 * sideways } else { 8 * forward + sideways }
  }) else self
}

// Returns how many cells `other` is ahead in that direction, and how many to the side.
fn Place.offset(self, other: Place, direction: Direction) -> (Int, Int) {
  (x, y) = (Int(other.x) - @x, Int(other.y) - @y)
  (x * direction.across + y * direction.down, (x * direction.down + y * direction.across).abs())
}
