// Ends each curl in a flower, or in a berry if its eye is too small for one.
import math { tau }
import random
import ./growth { Plant, Shoot }
import ./page { Flower, Page }
import ./plane { Segment, Vec, direction }
import ./room { Room }
import ./scroll
import ./shape { Figure, Shape }

// With no kinds of flower, the curls stay as bare tendrils.
pub fn bloom(page: Page, plant: Plant, edit room: Room, edit rng: random.Rng) -> List<Figure> {
  var figures = List<Figure>()
  for shoot in plant.shoots {
    flower = rng.choice(page.flowers) else break
    radius = eye_radius(shoot)
    center = shoot.spot.center
    room.mark(Segment.dot(center), radius + page.gap)
    if radius < 2.2 * page.stem_width {
      figures.push(Figure {
        shape: disc(center, min(radius, 0.26 * shoot.spot.radius)),
        color: flower.color,
      })
    } else {
      figures.append(blossom(flower, center, radius, rng.float() * tau))
    }
  }

  figures
}

// The room in the middle of a spiral. A flower there covers the end of its own stem, and stays
// inside the outer turn, which is where other stems branch off.
fn eye_radius(shoot: Shoot) -> F64 {
  outer_turn = scroll.spiral_radius(scroll.outer_turns / shoot.turns)
  shoot.spot.radius * (outer_turn - 0.22).clamp(0.24, 0.48)
}

// Petals around a heart, and in a large flower a second ring between them.
fn blossom(flower: Flower, center: Vec, radius: F64, angle: F64) -> List<Figure> {
  ring = petals(flower, center, radius, angle)
  heart = Figure { shape: disc(center, 0.24 * radius), color: flower.heart_color }
  inner = if radius > 6.0 {
    petals(flower, center, 0.62 * radius, angle + tau / F64(2 * flower.petals))
  } else {
    []
  }

  ring + inner + [heart]
}

fn petals(flower: Flower, center: Vec, radius: F64, angle: F64) -> List<Figure> {
  petal = flower.petal_shape()
  length = radius / petal.reach()
  List.filled_by(flower.petals, i => {
    axis = direction(angle + F64(i) * tau / F64(flower.petals)) * length
    Figure { shape: petal.placed(center, axis), color: flower.color }
  })
}

fn disc(center: Vec, radius: F64) -> Shape {
  outline = List.filled_by(37, i => center + direction(F64(i % 36) * tau / 36.0) * radius)
  Shape { outline, veins: [] }
}
