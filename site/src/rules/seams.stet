// The quilt is sewn by hand, so it doesn't lie quite where the rules' straight lines put it. What's
// drawn and what's picked both go by this one field.
import shading { Vec2, noise, vec2 }

// No seam strays further than this from the straight line that the rules give it.
pub const wobble = 0.6

// The spot of the quilt that lies at a point of the room. Every piece is bent alike, so they meet.
pub fn hand_sewn(at: Vec2) -> Vec2 {
  at + (vec2(noise(at * 0.09), noise(at * 0.09 + 40)) - 0.5) * (2 * wobble)
}

// Where in the room a spot of the quilt lies, to within 2 mm.
pub fn seen_at(spot: Vec2) -> Vec2 { spot - (hand_sewn(spot) - spot) }
