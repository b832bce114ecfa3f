// Measures each stroke once, for all the guesses to share.
import ../bounds { Bounds }
import ../stroke { Stroke, distances_along }
import ./uprights

// A stroke as the guesses see it. `number` is its place among the card's strokes, and `length` is
// that of its ink. The last two are the taller stroke that it starts or ends at, as uprights.stet
// finds it.
pub type Figure {
  pub readonly number: Size,
  pub readonly stroke: Stroke,
  pub readonly box: Bounds,
  pub readonly length: F64,
  pub readonly joined_to: Size? = none,
  pub readonly loosely_joined_to: Size? = none,
}

pub fn figures_of(strokes: [Stroke]) -> List<Figure> {
  claim result.size == strokes.size
  claim every number, figure in result {
    figure.number == number and figure.box == Bounds.around(strokes[number].points)
  }

  apart = List.filled_by(strokes.size, number => measured(number, strokes[number]))
  apart.map(figure => Figure {
    ..figure,
    joined_to: uprights.joined_to(figure, apart),
    loosely_joined_to: uprights.loosely_joined_to(figure, apart),
  })
}

fn measured(number: Size, stroke: Stroke) -> Figure {
  // Shapes are told by where their points are, and an enlarged stroke's are too far apart.
  filled = stroke.filled_in()
  length = distances_along(filled.points)[filled.steps()]
  Figure { number, stroke: filled, box: Bounds.around(stroke.points), length }
}

// How far apart its two ends are.
pub fn Figure.span(self) -> F64 { @stroke.points[0].distance(@stroke.points[@stroke.steps()]) }
