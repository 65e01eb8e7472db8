// Ends each curl in a flower, or in a berry if its eye is too small for one, and draws the berries
// that runners end in.
import math { tau }
import random
import ./curl { Curl }
import ./page { Flower, Page }
import ./plane { Segment, Vec, direction }
import ./plant { Plant }
import ./room { MarkRange, Room }
import ./shape { Figure, Shape }

// With no kinds of flower, the curls stay as bare tendrils.
pub fn bloom(page: Page, plant: Plant, edit room: Room, edit rng: random.Rng) -> List<Figure> {
  var figures = List<Figure>()
  for i, shoot in plant.shoots {
    flower = rng.choice(page.flowers) else break
    :curl(curl) = shoot.form else {
      if shoot.form is :runner(runner) and runner.ending is :berry(radius) {
        figures.push(Figure { shape: disc(runner.tip(), radius), color: flower.color })
      }

      continue
    }

    radius = open_radius(curl, shoot.marks(), room)
    center = curl.spot.center
    room.mark(Segment.dot(center), radius + plane.rounding + page.gap)
    if curl.eye.full < 2.2 * page.stem_width {
      figures.push(Figure {
        shape: disc(center, min(radius, 0.26 * curl.spot.radius)),
        color: flower.color,
      })
    } else {
      points = plant.vine.stems[i].line.points
      tip = plane.from_point(points[points.size - 1])
      figures.append(blossom_over(tip, flower, center, radius, rng.float() * tau))
    }
  }

  figures
}

// As much of the curl's eye as keeps its gap from everything but the curl's own stem.
fn open_radius(curl: Curl, own_marks: MarkRange, room: Room) -> F64 {
  center = Segment.dot(curl.spot.center)
  var radius = curl.eye.full
  while radius > curl.eye.kept {
    if room.is_clear(center, radius + plane.rounding, own_marks) { return radius }
    radius *= 0.97
  }

  curl.eye.kept
}

// Few or thin petals could miss the tip of the stem, and leave the flower floating. Then a petal is
// turned toward the tip, and if even that misses, the heart reaches out to it.
fn blossom_over(tip: Vec, flower: Flower, center: Vec, radius: F64, angle: F64) -> List<Figure> {
  for turned in [angle, plane.angle_of(tip - center)] {
    figures = blossom(flower, center, radius, turned)
    if figures.any(figure => plane.surrounds(figure.shape.outline, tip)) { return figures }
  }

  blossom(flower, center, radius, angle, heart_share: 1.1 * (tip - center).length() / radius)
}

// Petals around a heart, and in a large flower a second ring between them.
fn blossom(
  flower: Flower,
  center: Vec,
  radius: F64,
  angle: F64,
  heart_share: F64 = 0.24,
) -> List<Figure> {
  ring = petals(flower, center, radius, angle)
  heart = Figure { shape: disc(center, heart_share * radius), color: flower.heart_color }
  inner = if radius > 6.0 {
    petals(flower, center, 0.62 * radius, angle + tau / F64(2 * flower.petals))
  } else {
    []
  }

  ring + inner + [heart]
}

fn petals(flower: Flower, center: Vec, radius: F64, angle: F64) -> List<Figure> {
  petal = flower.petal_shape()
  length = radius / petal.reach()
  List.filled_by(flower.petals, i => {
    axis = direction(angle + F64(i) * tau / F64(flower.petals)) * length
    Figure { shape: petal.placed(center, axis), color: flower.color }
  })
}

fn disc(center: Vec, radius: F64) -> Shape {
  outline = List.filled_by(37, i => center + direction(F64(i % 36) * tau / 36.0) * radius)
  Shape { outline, veins: [] }
}
