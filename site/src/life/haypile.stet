// How big a haypile is, in the world's units and measured from its den's door, with y running down.
// There are three sizes, each inside the next: the fan that's drawn, the part that takes a press,
// and the frame that the view keeps in sight.
import shading { Vec2, vec2 }
import ../rules/slope { Den }
import ./place

// ## The fan

// No flower is further out than the longest spoke, give or take half of the scatter.
pub const longest_spoke: F32 = 7.2
pub const scatter: F32 = 0.45

// A spoke that points straight up is only this share of its length.
pub const squash: F32 = 0.92
pub const flower_size: F32 = 0.5

// ## The part that takes a press

// The radii of the dark vault over the door, and how far below the door a press still counts.
pub const vault = vec2(8.4, 7.7)
const vault_depth: F32 = 1

// The doorstep is a circle, which sticks out below the vault.
const doorstep_middle = vec2(0, -2.2)
const doorstep_radius: F32 = 5.5

// The den that has this point in its vault, or on its doorstep.
pub fn den_at(at: Vec2) -> Den? {
  for den in 0..slope.den_count {
    from_door = at - place.door_of(den)
    is_in_vault = (from_door / vault).length() < 1 and from_door.y < vault_depth
    if is_in_vault or (from_door - doorstep_middle).length() < doorstep_radius { return den }
  }

  none
}

// ## The frame

// Its top left and bottom right corners. It has a little ground above and below the haypile.
pub const frame_low = vec2(-8.5, -9)
pub const frame_high = vec2(8.5, 4)

// ## What must agree

// The vault has room for the furthest flower, whose petals reach under one and a half sizes.
expect longest_spoke + scatter / 2 + flower_size * 1.5 < vault.x
expect (longest_spoke + scatter / 2) * squash + flower_size * 1.5 < vault.y

// The frame has room for the vault and the doorstep.
expect frame_low.x < -vault.x and frame_low.y < -vault.y and vault.x < frame_high.x
expect max(vault_depth, doorstep_middle.y + doorstep_radius) < frame_high.y
