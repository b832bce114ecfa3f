// Where ink is before its points are rounded, in millionths of a unit. Laying out goes by this, so
// that it builds up no error. A plain `Bounds` is always in whole units.
import ./bounds { Bounds }
import ./stroke { Stroke, card_height, card_width, nearest_unit, rounds_onto }

pub data ExactBounds { left: Int, top: Int, right: Int, bottom: Int }

pub fn ExactBounds.around(stroke: Stroke) -> ExactBounds {
  claim result.is_on_card()
  claim every point in stroke.drawn() {
    result.left <= stroke.placement().exact_x(point.x) <= result.right
      and result.top <= stroke.placement().exact_y(point.y) <= result.bottom
  }

  claim never panics

  (drawn, placement) = (Bounds.around(stroke.drawn()), stroke.placement())
  ExactBounds {
    left: placement.exact_x(drawn.left),
    top: placement.exact_y(drawn.top),
    right: placement.exact_x(drawn.right),
    bottom: placement.exact_y(drawn.bottom),
  }
}

pub fn ExactBounds.in_units(self) -> Bounds {
  Bounds {
    left: nearest_unit(@left),
    top: nearest_unit(@top),
    right: nearest_unit(@right),
    bottom: nearest_unit(@bottom),
  }
}

pub fn ExactBounds.including(self, other: ExactBounds) -> ExactBounds {
  ExactBounds {
    left: min(@left, other.left),
    top: min(@top, other.top),
    right: max(@right, other.right),
    bottom: max(@bottom, other.bottom),
  }
}

pub fn ExactBounds.is_point(self) -> Bool { @left == @right and @top == @bottom }

pub spec fn ExactBounds.encloses(self, inner: ExactBounds) -> Bool {
  @left <= inner.left and @top <= inner.top and inner.right <= @right and inner.bottom <= @bottom
}

pub spec fn ExactBounds.is_on_card(self) -> Bool {
  @left <= @right
    and @top <= @bottom
    and rounds_onto(@left, card_width)
    and rounds_onto(@right, card_width)
    and rounds_onto(@top, card_height)
    and rounds_onto(@bottom, card_height)
}
