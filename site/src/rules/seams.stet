// The quilt is sewn by hand, so it doesn't lie quite where the rules' straight lines put it. What's
// drawn and what's picked both go by this one field.
//
// So a Vec2 that's named `in_room` is where something is seen, and one that's named `on_quilt` is
// where the rules have it. Both are in centimeters from the bed's top left corner.
import shading { Vec2, noise, vec2 }

// No seam strays further than this from the straight line that the rules give it.
pub const wobble = 0.6

// The spot of the quilt that lies at a point of the room. Every piece is bent alike, so they meet.
pub fn hand_sewn(in_room: Vec2) -> Vec2 {
  in_room + (vec2(noise(in_room * 0.09), noise(in_room * 0.09 + 40)) - 0.5) * (2 * wobble)
}

// Where in the room a spot of the quilt lies, to within 2 mm.
pub fn seen_at(on_quilt: Vec2) -> Vec2 { on_quilt - (hand_sewn(on_quilt) - on_quilt) }
