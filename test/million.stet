// Brings back changes to a million layers, in the shapes that take longest.

import random { Rng }
import regrid { BroughtBack, Grid, Plan }

const layers = 1_000_000

// It takes about a second at worst. This leaves room for a slow, busy machine.
const time_limit = 30s

fn grid_of(thicknesses: [Int]) -> Grid {
  var depths: List<Int> = [0]
  for at, thickness in thicknesses { depths.push(depths[at] + thickness) }
  Grid(depths)
}

fn timed(name: Str, plan: Plan, original: [Int], revised: [Int]) -> List<Int> {
  start = Clock.monotonic()
  amounts = plan.bring_back(original, revised).amounts
  check_time(name, Clock.monotonic() - start)
  amounts
}

fn timed_holding(
  name: Str,
  plan: Plan,
  original: [Int],
  revised: [Int],
  held: [Bool],
) -> BroughtBack {
  start = Clock.monotonic()
  back = plan.bring_back_holding(original, revised, held)
  check_time("{name}, with some held", Clock.monotonic() - start)
  for at, amount in back.amounts {
    if held[at] and amount != original[at] { panic("a held layer changed") }
  }

  if back.amounts.sum() + back.report.left_out() != revised.sum() { panic("the total is wrong") }
  back
}

fn check_time(name: Str, elapsed: Duration) {
  Console.print("{name}: {elapsed.ms()} ms")
  if elapsed > time_limit { panic("it took too long") }
}

// One target layer spans them all, so the new amounts add up to its own.
fn into_one(name: Str, thicknesses: [Int], original: [Int], revised: Int) -> List<Int> {
  source = grid_of(thicknesses)
  amounts = timed(name, Plan(source, Grid([0, source.bottom()])), original, [revised])
  if amounts.sum(amount => i128(amount)) != revised { panic("the total is wrong") }
  amounts
}

// Every layer has a different room, and all but the 1,000 with the most fill up.
fn most_fill_up(edit rng: Rng) {
  var rooms = List.filled_by(layers, i => i)
  rng.shuffle(edit rooms)
  original = rooms.map(room => layers - room)
  expected = rooms.map(room => layers - room + min(room, layers - 1001))
  if into_one("Most fill up", List.filled(layers, 3), original, expected.sum()) != expected {
    panic("the wrong layers filled up")
  }
}

// Each of the first 40 layers is as thick as all that follow it, and they empty about one to a
// round. The others never do, so every round has to look at them all.
fn many_rounds() {
  thicknesses = List.filled_by(layers, i => if i < 40 { 1 << (59 - i) } else { 1 })
  original = List.filled_by(layers, i => if i < 40 { thicknesses[i] * i } else { 41 })
  expected = List.filled_by(layers, i => if i < 40 { 0 } else { 1 })
  if into_one("Many rounds", thicknesses, original, expected.sum()) != expected {
    panic("the wrong layers emptied")
  }
}

// Every third layer is held. Of the others, those with room for at most `level` fill up. If that's
// all of them, `extra` more units have nowhere to go.
fn fill_up_around_held(edit rng: Rng, level: Int, extra: Int) {
  var rooms = List.filled_by(layers, i => i)
  rng.shuffle(edit rooms)
  original = rooms.map(room => layers - room)
  held = List.filled_by(layers, i => i % 3 == 0)
  expected =
    List.filled_by(layers, i => original[i] + if held[i] { 0 } else { min(rooms[i], level) })
  plan = Plan(grid_of(List.filled(layers, 3)), Grid([0, 3 * layers]))
  back = timed_holding("Fill up to {level}", plan, original, [expected.sum() + extra], held)
  if back.amounts != expected { panic("the wrong layers filled up") }
}

// The loss is about 2^82, and its products with the thicknesses pass 128 bits.
fn huge_loss(edit rng: Rng) {
  thicknesses = List.filled_by(layers, _ => rng.between(1 << 42, 1 << 43))
  original = List.filled_by(layers, _ => rng.between(0, Int.max_value() - 1))
  if into_one("A huge loss", thicknesses, original, 1 << 60).any(amount => amount < 0) {
    panic("an amount is negative")
  }
}

// One target layer passes both of the source's ends, and has saltier water at every depth.
fn partly_covered(edit rng: Rng) {
  plan = Plan(grid_of(List.filled(layers, 3)), Grid([-layers, 5 * layers]))
  original = List.filled_by(layers, _ => rng.between(0, 3000))
  if timed("Partly covered", plan, original, [6000 * layers]) != List.filled(layers, 3000) {
    panic("a layer didn't get the model's water")
  }
}

// Every boundary of the target divides a layer, and every layer changes.
fn staggered(edit rng: Rng, from: Size, thickest: Int) {
  source = grid_of(List.filled_by(from, _ => rng.between(thickest / 2, thickest)))
  target = Grid(List.filled_by(layers + 1, i => Int(i128(source.bottom()) * i / layers)))
  plan = Plan(source, target)
  original = List.filled_by(from, _ => rng.between(0, 1 << 40))
  revised = plan.convert(original).amounts.map(amount => amount + rng.between(1, 1000))
  if timed("{from} from {layers}", plan, original, revised).sum() != revised.sum() {
    panic("the total is wrong")
  }

  held = List.filled_by(from, i => i % 3 != 0)
  _ = timed_holding("{from} from {layers}", plan, original, revised, held)
}

fn main() {
  var rng = random.new(1)
  most_fill_up(edit rng)
  many_rounds()
  huge_loss(edit rng)
  staggered(edit rng, layers, 1000)
  staggered(edit rng, layers, 1 << 43)
  staggered(edit rng, 3, 1 << 60)
  fill_up_around_held(edit rng, layers - 1001, 0)
  fill_up_around_held(edit rng, layers, 7)
  partly_covered(edit rng)
}
