// Where each scrap lies in the bag, and each sliver in the basket.
import math { tau }
import shading { Vec2, direction, random, sqrt }
import ../rules/bag { Scrap }
import ../rules/fabric { lightest }
import ./floor_plan { bag_radius, basket_radius }
import ./shapes { size_of }
import ./swatch { Pose }

// Cloth in a heap is bunched up, so it's drawn smaller.
const bunched = 0.62

// Darks lie to the right and lights to the left, so it's plain which are running out.
pub fn pose_in_bag(scrap: Scrap, bag: Vec2) -> Pose {
  side: F32 = if chance(scrap, 0) < 0.5 { -1 } else { 1 }
  is_light = F32(scrap.fabric.tone) + chance(scrap, 1) > F32(lightest + 1) / 2
  bearing = side * chance(scrap, 2) * 0.24 + (if is_light { 0.5 } else { 0 })
  pose_in_heap(scrap, bag, bag_radius, bearing * tau)
}

pub fn pose_in_basket(sliver: Scrap, basket: Vec2) -> Pose {
  pose_in_heap(sliver, basket, basket_radius - 2, chance(sliver, 0) * tau)
}

fn pose_in_heap(scrap: Scrap, middle: Vec2, radius: F32, bearing: F32) -> Pose {
  diagonal = size_of(scrap.cloth).length()
  scale = min(bunched, radius * 1.8 / diagonal)
  room = max(radius - 2 - diagonal * scale * 0.33, 0)
  center = middle + direction(bearing) * (room * sqrt(chance(scrap, 3)))
  Pose { center, angle: (chance(scrap, 4) - 0.25) * tau, scale }
}

// A number from 0 to 1 that stays the same for as long as the scrap isn't cut.
fn chance(scrap: Scrap, which: Int) -> F32 {
  random(((Int(scrap.fabric.remnant) * 100 + scrap.cloth.x) * 100 + scrap.cloth.y) * 5 + which)
}
