// Long runs of both locators beside their plain versions, for programs that are built to make them.

import locator { Locator, Noise }
import random
import ../demo/toy { Toy }
import ./calls { Call, HeadingCall, random_heading_calls }
import ./comparison { Comparison }
import ./corners { Corners }
import ./heading_comparison { HeadingComparison }
import ./side_by_side { SideBySide, first_broken }

// Fails unless every rule holds after each of the calls. `run` says what they are.
pub fn compare<C: SideBySide>(take both: C, calls: [C.Call], run: Str) {
  Console.print("{both.mat().width} by {both.mat().height}: {run}")
  if first_broken(both, calls) is some(broken) { fail broken }
}

// These readings are a real toy's, so the grid is soon sure of it, and most cells are near the
// floor. Then it's contradicted, either by rectangles, or by the toy being picked up halfway
// through and set down elsewhere.
pub fn follow(width: Int, height: Int, noise: Noise, moves: Int, has_rectangles: Bool = false) {
  both = Comparison(width, height, noise, seed: 1, color_count: 6)
  calls = if has_rectangles {
    among_rectangles(toy_moves(both.robot, moves, seed: 3))
  } else {
    early = moves / 2 - 1
    toy_moves(both.robot, early, seed: 2) + toy_moves(both.robot, moves - early, seed: 3)
  }

  compare(both, calls, "following a toy for {moves} moves, in {calls.size} calls")
}

// Sets a toy down on the locator's mat, and returns its moves, with a reading after each.
fn toy_moves(robot: Locator, moves: Int, seed: Int) -> List<Call> {
  var toy = Toy(robot.mat, robot.noise, random.new(seed)), calls = List<Call>()
  for _ in 0..moves {
    (dx, dy) = toy.roll()
    calls.extend([:move(i16(dx), i16(dy)), :sense(toy.read_sensor())])
  }

  calls
}

// The rectangles are random, so most contradict what the readings showed. They come after a move
// and after a reading in turn, and further and further apart, so that the grid gets sure of the
// toy.
fn among_rectangles(toy_calls: [Call]) -> List<Call> {
  var calls = List<Call>(), rng = random.new(2), given = 0
  for i, call in toy_calls {
    calls.push(call)
    if i == 2 * given * given + given % 2 {
      calls.push(:confine(Corners.random(edit rng)))
      given += 1
    }
  }

  calls
}

// Makes random calls of the locator that works out heading. Any rectangles come after every third.
pub fn steer(width: Int, height: Int, guesses: Int, calls: Int, has_rectangles: Bool = false) {
  var all = List<HeadingCall>(), rng = random.new(2)
  for i, call in random_heading_calls(calls, seed: width) {
    all.push(call)
    if has_rectangles and i % 3 == 0 { all.push(:confine(Corners.random(edit rng))) }
  }

  compare(HeadingComparison(width, height, guesses), all, "{all.size} calls with {guesses} guesses")
}
