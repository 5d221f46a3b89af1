// A delivery mixes five shapes of bead, and each shape tends to have one color. Which has which is
// the secret that players have to work out.

// A failed shake is undone along with its luck, so one bead that couldn't be made would fail again
// at every shake.
must only panic explicitly

import random { Rng }
import ./bead { Bead, Color, Tenths }

const true_color_percent = 92
const spread_percent = 7  // A side differs from its shape's by up to twice this.

// Usual sizes, in tenths of a millimeter. They overlap, so that one part is seldom enough.
table Shape | length: Int | width: Int | thickness: Int {
  seed      | 31          | 29         | 27
  pearl     | 64          | 62         | 59
  disc      | 66          | 62         | 22
  bugle     | 92          | 27         | 25
  barrel    | 76          | 45         | 43
  tile      | 62          | 43         | 16
}

data Family { shape: Shape, scale_percent: Int, color: Color } where 85 <= scale_percent <= 120

pub type Delivery { families: List<Family> }
  claim @families.size > 0

pub fn Delivery.new(edit rng: Rng) -> Delivery {
  shapes = rng.sample(Shape.all, Color.all.size)
  var families = List<Family>()
  for index, color in Color.all {
    families.push(Family { shape: shapes[index], scale_percent: rng.between(85, 120), color })
  }

  Delivery { families }
}

// `number` is this delivery's, which the bead remembers.
pub fn Delivery.next_bead(self, number: Int, edit rng: Rng) -> Bead {
  family = @families[rng.below(@families.size)]
  var sides = [
    family.vary(family.shape.length, edit rng),
    family.vary(family.shape.width, edit rng),
    family.vary(family.shape.thickness, edit rng),
  ]
  sides.sort()
  is_true = rng.below(100) < true_color_percent
  color = if is_true { family.color } else { Color.all[rng.below(Color.all.size)] }
  Bead { length: sides[2], width: sides[1], thickness: sides[0], color, delivery: number }
}

// Returns one side of a bead, given that side's usual size.
fn Family.vary(self, usual: Int, edit rng: Rng) -> Tenths {
  require 10 <= usual <= 100

  percent = 100 + wobble(edit rng) + wobble(edit rng)
  usual * @scale_percent * percent / 10_000
}

fn wobble(edit rng: Rng) -> Int { rng.between(-spread_percent, spread_percent) }
