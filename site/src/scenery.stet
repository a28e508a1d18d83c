// The shapes of the landscape, as SVG paths. Each wood is a plot of its own, with the sky above
// `ground` and the soil below it. Random shapes have fixed seeds, so they're the same each time.
import math { tau }
import random { Rng }
import ./broods { Brood, longest_term }
import ./commissions { Commission }
import ./woods { Wood }

pub const width = 300.0
pub const height = 280.0
pub const ground = 176.0

data Tree { x: F64, height: F64, spread: F64 }

// The leaves are in three layers, from those in the shade to those in the sun.
pub data Stand { trunks: Text = "", roots: Text = "", leaves: List<Text> = ["", "", ""] }

// Each tree is its place, its height and half the width of its crown.
table trees(wood: Wood) -> List<(F64, F64, F64)> {
  :orchard => [(44.0, 48.0, 23.0), (100.0, 56.0, 26.0), (160.0, 52.0, 26.0), (218.0, 58.0, 26.0), (272.0, 44.0, 20.0)]
  :creek   => [(62.0, 76.0, 36.0), (240.0, 72.0, 36.0), (148.0, 92.0, 44.0)]
  :ridge   => [(40.0, 92.0, 24.0), (204.0, 106.0, 27.0), (92.0, 112.0, 28.0), (260.0, 118.0, 27.0), (150.0, 124.0, 30.0)]
  :forest  => [(108.0, 112.0, 40.0), (196.0, 116.0, 42.0), (54.0, 132.0, 42.0), (250.0, 138.0, 44.0), (150.0, 152.0, 54.0)]
}

// A commission's new trees stand in the gaps between the old ones.
table new_trees(commission: Commission) -> List<(F64, F64, F64)> {
  :first   => [(130.0, 36.0, 15.0), (189.0, 38.0, 16.0)]
  :second  => [(72.0, 37.0, 15.0), (246.0, 35.0, 15.0)]
  :third   => [(18.0, 34.0, 14.0), (288.0, 30.0, 12.0)]
  :fourth  => [(104.0, 50.0, 17.0), (272.0, 46.0, 17.0)]
  :fifth   => [(26.0, 48.0, 17.0), (224.0, 42.0, 14.0)]
  :sixth   => [(72.0, 38.0, 14.0), (138.0, 40.0, 15.0)]
  :seventh => [(121.0, 62.0, 18.0), (177.0, 58.0, 17.0)]
  :eighth  => [(66.0, 56.0, 17.0), (232.0, 60.0, 18.0)]
  :ninth   => [(80.0, 68.0, 22.0), (173.0, 72.0, 22.0)]
  :tenth   => [(128.0, 64.0, 20.0), (224.0, 70.0, 22.0)]
}

fn point(x: F64, y: F64) -> Text { "{x.to_fixed(1)} {y.to_fixed(1)}" }

fn ellipse(x: F64, y: F64, across: F64, down: F64) -> Text {
  arc = "a{point(across, down)} 0 1 0 "
  "M{point(x - across, y)}{arc}{point(2.0 * across, 0.0)}{arc}{point(-2.0 * across, 0.0)}"
}

// A random point in a circle of radius 1.
fn scatter(edit rng: Rng) -> (F64, F64) {
  (radius, angle) = (rng.float().sqrt(), tau * rng.float())
  (radius * angle.cos(), radius * angle.sin())
}

pub fn stand(wood: Wood) -> Stand { grow(trees(wood), wood, Int(wood)) }

pub fn grove(commission: Commission) -> Stand {
  grow(new_trees(commission), commission.wood, commission.year)
}

fn grow(places: [(F64, F64, F64)], wood: Wood, seed: Int) -> Stand {
  var grown = Stand {}, rng = random.new(seed)
  for (x, tall, spread) in places {
    tree = Tree { x, height: tall, spread }
    grown.trunks += trunk(tree)
    grown.roots += roots(tree, edit rng)
    for layer in 0..3 {
      grown.leaves[layer] += foliage(tree, layer, wood == :creek, edit rng)
    }
  }

  grown
}

fn trunk(tree: Tree) -> Text {
  girth = 1.5 + tree.spread / 7.0
  knee = ground - 8.0
  "M{point(tree.x - girth, ground + 1.0)}"
    + "Q{point(tree.x - girth / 3.0, knee)} {point(tree.x, ground - 0.8 * tree.height)}"
    + "Q{point(tree.x + girth / 3.0, knee)} {point(tree.x + girth, ground + 1.0)}"
}

fn roots(tree: Tree, edit rng: Rng) -> Text {
  var path = ""
  for branch in -2..=2 {
    reach = tree.spread * (F64(branch) + rng.float() - 0.5) / 2.2
    depth = tree.height * (0.35 + 0.35 * rng.float())
    path += "M{point(tree.x, ground)}"
    path += "c{point(0.0, depth / 2.0)} {point(reach, depth / 4.0)} {point(reach, depth)}"
  }

  path
}

fn foliage(tree: Tree, layer: Int, is_weeping: Bool, edit rng: Rng) -> Text {
  sunlight = 0.2 * F64(layer)
  var path = ""
  for _ in 0..70 - 18 * layer {
    (across, down) = scatter(edit rng)
    x = tree.x + tree.spread * (across * (1.0 - sunlight) - sunlight / 2.0)
    y = ground - tree.height * (0.68 - 0.28 * (down * (1.0 - sunlight) - sunlight))
    size = tree.spread.sqrt() * (0.8 + 0.8 * rng.float()) * (1.0 - sunlight)
    path += if is_weeping {
      ellipse(x, y + size, size * 0.45, size * 2.1)
    } else {
      ellipse(x, y, size, size * 0.85)
    }
  }

  path
}

// A brood starts deeper for a longer term, and climbs a little each year.
pub fn depth(brood: Brood, year: Int) -> F64 { ground + 10.0 + 4.8 * F64(brood.due() - year) }

// A dot for each of a sample of a brood's nymphs, in a band across the plot.
pub fn nymphs(brood: Brood) -> Text {
  var path = "", rng = random.new(brood.laid * longest_term + brood.term)
  for _ in 0..min(brood.size, (4.0 * F64(brood.size).pow(0.36)).to_int_clamped(0)) {
    (across, down) = scatter(edit rng)
    path += "M{point(width * (0.5 + 0.45 * across), 7.0 * down)}l{point(1.4, rng.float() - 0.5)}"
  }

  path
}

// Six birds are drawn for a wood's usual appetite, and no more than the sky has room for.
pub fn birds_for(appetite: Int, wood: Wood) -> Int {
  min((6 * appetite + wood.usual_appetite / 2) / wood.usual_appetite, 30)
}

pub fn bird_place(wood: Wood, number: Int) -> (F64, F64) {
  var rng = random.stream(Int(wood), number)
  (across, down) = scatter(edit rng)
  (width * (0.5 + 0.42 * across), 96.0 - 19.0 * F64(Int(wood)) + 22.0 * down)
}
