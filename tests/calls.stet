// The calls that a comparison makes of a locator and its plain version, and random lists of them.

import random
import ./corners { Corners }

pub type Call = move(i16, i16) | sense(u8) | place(u16, u16) | confine(Corners)

// Distances are in thousandths of a cell, and angles in tenths of a degree. A creep is a drive in
// sevenths of a thousandth, which never add up to a half.
pub type HeadingCall =
  | drive(i16)
  | creep(i16)
  | turn(i16)
  | sense(u8)
  | place(u16, u16, i16?)
  | confine(Corners)

// Most are readings and short moves, in any order.
pub fn random_calls(count: Size, seed: Int) -> List<Call> {
  var rng = random.new(seed)
  List.filled_by(count, _ => match rng.below(20) {
    0 => Call.place(u16(rng.below(1000)), u16(rng.below(1000)))
    1 | 2 => Call.move(i16(rng.below(81) - 40), i16(rng.below(41) - 20))
    3..=10 => Call.move(i16(rng.below(7) - 3), i16(rng.below(7) - 3))
    else => Call.sense(u8(rng.below(256)))
  })
}

// These place the robot more often, so that a rectangle after them often has no probability inside.
pub fn random_calls_before_rectangle(count: Size, edit rng: random.Rng) -> List<Call> {
  List.filled_by(count, _ => match rng.below(10) {
    0 => Call.place(u16(rng.below(1000)), u16(rng.below(1000)))
    1 => Call.move(i16(rng.between(-40, 40)), i16(rng.between(-20, 20)))
    2..=5 => Call.move(i16(rng.between(-2, 2)), i16(rng.between(-2, 2)))
    else => Call.sense(u8(rng.below(256)))
  })
}

// Most are readings and short drives.
pub fn random_heading_calls(count: Size, seed: Int) -> List<HeadingCall> {
  var rng = random.new(seed)
  List.filled_by(count, _ => match rng.below(30) {
    0 => HeadingCall.place(u16(rng.below(1000)), u16(rng.below(1000)), none)
    1 => HeadingCall.place(u16(rng.below(1000)), u16(rng.below(1000)), i16(rng.below(3600)))
    2..=6 => HeadingCall.turn(i16(rng.between(-5000, 5000)))
    7..=18 => HeadingCall.drive(i16(rng.between(-1500, 2500)))
    else => HeadingCall.sense(u8(rng.below(256)))
  })
}
