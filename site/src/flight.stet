// Where each speck of a swarm is. Places are fractions of the scene's width and height.
import math { tau }
import random { Rng }
import ./scenery
import ./score
import ./summers { Summer, Swarm }
import ./woods { Wood }

// A speck stands for many cicadas. It rises from the ground at `burrow`, and then circles (x, y).
// If it's doomed, `eaten_at` is how far through their meal the birds get to it.
pub data Speck { burrow: F64, x: F64, y: F64, delay: F64, pace: F64, phase: F64, eaten_at: F64? }

pub fn specks(summer: Summer) -> List<Speck> {
  var all = List<Speck>(), rng = random.new(summer.year)
  for swarm in summer.swarms {
    size = swarm.emergence.brood.size
    count = min(size, (3.5 * F64(size).sqrt()).to_int_clamped(0))
    doomed = count * swarm.emergence.eaten / size
    for number in 0..count {
      eaten_at: F64? = if number < doomed { F64(number + 1) / F64(doomed) } else { none }
      all.push(new_speck(swarm, eaten_at, edit rng))
    }
  }

  all
}

// A small swarm keeps to its own trees, and an enormous one fills the sky.
fn new_speck(swarm: Swarm, eaten_at: F64?, edit rng: Rng) -> Speck {
  size = score.magnitude(F64(swarm.emergence.brood.size))
  burrow = (F64(Int(swarm.wood)) + 0.12 + 0.76 * rng.float()) / F64(Wood.all.size)
  roaming = min(size.powi(8), 1.0) * rng.float().sqrt()
  Speck {
    burrow,
    x: burrow + roaming * (rng.float() - burrow),
    y: 0.56 - 0.54 * size * rng.float(),
    delay: 0.15 * rng.float(),
    pace: 0.5 + rng.float(),
    phase: tau * rng.float(),
    eaten_at,
  }
}

// Returns none before the speck has come up, and after it has been eaten.
pub fn Speck.place(self, progress: F64, seconds: F64) -> (F64, F64)? {
  if progress <= @delay { return none }
  if @eaten_at is some(moment) and score.meal_eaten(progress) >= moment { return none }

  risen = score.ease(@delay, @delay + 0.22, progress)
  angle = @phase + @pace * seconds
  x = @x + 0.012 * angle.sin()
  y = @y + 0.03 * (1.7 * angle).cos()
  surface = scenery.ground / scenery.height
  (@burrow + (x - @burrow) * risen * risen, surface + (y - surface) * risen)
}
