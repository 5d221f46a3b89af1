// A delivery mixes five shapes of bead, and each shape tends to have one color. Which has which is
// the secret that players have to work out.
import random { Rng }
import ./bead { Bead, Color }

const true_color_percent = 92
const spread_percent = 7  // A side differs from its shape's by up to twice this.

// Usual sizes, in tenths of a millimeter. They overlap, so that one part is seldom enough.
table Shape | length: Int | width: Int | thickness: Int {
  seed      | 31          | 29         | 27
  pearl     | 64          | 62         | 59
  disc      | 66          | 62         | 22
  bugle     | 92          | 27         | 25
  barrel    | 76          | 45         | 43
  tile      | 62          | 43         | 16
}

data Family { shape: Shape, scale_percent: Int, color: Color }

pub type Delivery { families: List<Family> }

pub fn Delivery.new(edit rng: Rng) -> Delivery {
  shapes = rng.sample(Shape.all, Color.all.size)
  var families = List<Family>()
  for index, color in Color.all {
    families.push(Family { shape: shapes[index], scale_percent: rng.between(85, 120), color })
  }

  Delivery { families }
}

pub fn Delivery.next_bead(self, edit rng: Rng) -> Bead {
  family = @families[rng.below(@families.size)]
  var sides = [family.shape.length, family.shape.width, family.shape.thickness]
  for edit side in sides {
    percent = 100 + wobble(edit rng) + wobble(edit rng)
    side = side * family.scale_percent * percent / 10_000
  }

  sides.sort()
  is_true = rng.below(100) < true_color_percent
  color = if is_true { family.color } else { Color.all[rng.below(Color.all.size)] }
  Bead { length: sides[2], width: sides[1], thickness: sides[0], color }
}

fn wobble(edit rng: Rng) -> Int { rng.between(-spread_percent, spread_percent) }
