// What else the flood leaves behind: pools with hardly any grip, and hippos.
import random { Rng }
import ./land { Spot }
import ./ring { Ring }
import ./vector { Vector }

const pool_grip = 0.25
const hippo_radius = 1.5
const shove_speed = 7.0

pub data Hazards { pools: List<Ring> = [], hippo_count: Size = 0 }

// Pools keep clear of each other and of the landmarks, so that she can always stop at a corner. If
// the land is too crowded, there are fewer of them.
pub fn scatter_pools(count: Size, landmarks: [Spot], edit rng: Rng) -> List<Ring> {
  var pools = List<Ring>()
  for _ in 0..100 {
    radius = 1.6 + rng.float()
    center = Vector {
      x: radius + rng.float() * (F64(land.width) - 2.0 * radius),
      y: radius + rng.float() * (F64(land.height) - 2.0 * radius),
    }

    is_clear = landmarks.all(spot => spot.position().distance_to(center) > radius + 0.7)
      and pools.all(pool => pool.center.distance_to(center) > radius + pool.radius + 1.0)
    if is_clear and pools.size < count { pools.push(Ring { center, radius }) }
  }

  pools
}

pub fn Hazards.grip_at(self, position: Vector) -> F64 {
  if @pools.any(pool => pool.center.distance_to(position) < pool.radius) { pool_grip } else { 1.0 }
}

// Each hippo ambles along its own loop, and takes no notice of her.
pub fn Hazards.hippos_at(self, seconds: F64) -> List<Vector> {
  List.filled_by(@hippo_count, hippo => Vector {
    x: F64(land.width) * (0.5 + 0.4 * (seconds * 0.11 + F64(hippo) * 3.1).cos()),
    y: F64(land.height) * (0.5 + 0.36 * (seconds * 0.17 + F64(hippo) * 2.0).sin()),
  })
}

// Her velocity once she has bounced off any hippo that she's touching.
pub fn Hazards.bounce(self, position: Vector, velocity: Vector, seconds: F64) -> Vector {
  hippos = @hippos_at(seconds)
  hippo =
    hippos.first_where(center => center.distance_to(position) < hippo_radius) else return velocity
  away = (position - hippo).direction()
  velocity + away * max(0.0, shove_speed - velocity.along(away))
}
