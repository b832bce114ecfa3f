import ./stroke { Point, card_height, card_width }

pub data Bounds { left: Int, top: Int, right: Int, bottom: Int }

pub fn Bounds.around(points: [Point]) -> Bounds {
  var bounds = Bounds { left: card_width, top: card_height, right: 0, bottom: 0 }
  for point in points {
    bounds.left = min(bounds.left, point.x)
    bounds.top = min(bounds.top, point.y)
    bounds.right = max(bounds.right, point.x)
    bounds.bottom = max(bounds.bottom, point.y)
  }

  bounds
}

pub fn Bounds.width(self) -> Int { @right - @left }

pub fn Bounds.height(self) -> Int { @bottom - @top }

pub fn Bounds.extent(self) -> Int { max(@width(), @height()) }

pub fn Bounds.grown(self, margin: Int) -> Bounds {
  Bounds {
    left: @left - margin,
    top: @top - margin,
    right: @right + margin,
    bottom: @bottom + margin,
  }
}

// The gaps between two boxes are negative where they overlap.
pub fn Bounds.gap_across(self, other: Bounds) -> Int {
  max(@left, other.left) - min(@right, other.right)
}

pub fn Bounds.gap_down(self, other: Bounds) -> Int {
  max(@top, other.top) - min(@bottom, other.bottom)
}
