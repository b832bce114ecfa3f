import ./stroke { Point, card_height, card_width }

// A stroke this small has no shape to speak of, and a gap this small may be a slip of the hand.
pub const speck = 50

// The dab that a tap leaves is smaller than this.
pub const largest_tap = 20

// In whole units of the card. Laying out needs the finer `ExactBounds`.
pub data Bounds { left: Int, top: Int, right: Int, bottom: Int }

pub fn Bounds.around(points: [Point]) -> Bounds {
  claim every point in points {
    result.left <= point.x <= result.right and result.top <= point.y <= result.bottom
  }

  // The points touch all four sides.
  claim points.is_empty() or is_touched(result, points)
  claim 0 <= result.left <= card_width and 0 <= result.right <= card_width
  claim 0 <= result.top <= card_height and 0 <= result.bottom <= card_height

  var bounds = Bounds { left: card_width, top: card_height, right: 0, bottom: 0 }
  for point in points {
    bounds.left = min(bounds.left, point.x)
    bounds.top = min(bounds.top, point.y)
    bounds.right = max(bounds.right, point.x)
    bounds.bottom = max(bounds.bottom, point.y)
  }

  bounds
}

spec fn is_touched(box: Bounds, points: [Point]) -> Bool {
  points.any(point => point.x == box.left)
    and points.any(point => point.y == box.top)
    and points.any(point => point.x == box.right)
    and points.any(point => point.y == box.bottom)
}

pub fn Bounds.width(self) -> Int { @right - @left }

pub fn Bounds.height(self) -> Int { @bottom - @top }

pub fn Bounds.extent(self) -> Int { max(@width(), @height()) }

// Halfway across, and halfway down.
pub fn Bounds.center(self) -> Int { (@left + @right) / 2 }

pub fn Bounds.middle(self) -> Int { (@top + @bottom) / 2 }

pub fn Bounds.is_level(self) -> Bool { @height() * 5 <= @width() * 3 }

pub fn Bounds.has(self, point: Point) -> Bool {
  @left <= point.x <= @right and @top <= point.y <= @bottom
}

pub fn Bounds.including(self, other: Bounds) -> Bounds {
  Bounds {
    left: min(@left, other.left),
    top: min(@top, other.top),
    right: max(@right, other.right),
    bottom: max(@bottom, other.bottom),
  }
}

pub fn Bounds.grown(self, margin: Int) -> Bounds {
  Bounds {
    left: @left - margin,
    top: @top - margin,
    right: @right + margin,
    bottom: @bottom + margin,
  }
}

// The gaps between two boxes are negative where they overlap.
pub fn Bounds.gap_across(self, other: Bounds) -> Int {
  max(@left, other.left) - min(@right, other.right)
}

pub fn Bounds.gap_down(self, other: Bounds) -> Int {
  max(@top, other.top) - min(@bottom, other.bottom)
}

pub fn Bounds.is_near(self, other: Bounds, gap: Int) -> Bool {
  @gap_across(other) <= gap and @gap_down(other) <= gap
}
