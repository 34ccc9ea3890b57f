// Compares the package with a plain model, which keeps a signed rational for each component and
// shares no code with the package.

import mixtures { Fraction, Mixture, NoShare, NotEnough, Reach, Share, Supply, Unreachable }
import ./numbers { Number, exact, number }

type Part = water | sugar | salt

// A mass for each of `Part.all`, and the parts that are present, in the order that they came in.
data Model { masses: List<Number> = List.filled(3, number(0)), order: List<Part> = [] }

fn pure(part: Part) -> Model {
  Model { masses: Part.all.map(each => number(if each == part { 1 } else { 0 })), order: [part] }
}

fn Model.total(self, leaving_out: [Part] = []) -> Number {
  var total = number(0)
  for part in Part.all { total = total.plus(@visible(part, leaving_out)) }
  total
}

fn Model.visible(self, part: Part, leaving_out: [Part]) -> Number {
  if leaving_out.has(part) { number(0) } else { @masses[Int(part)] }
}

fn Model.share(self, part: Part, leaving_out: [Part]) -> Number? {
  whole = @total(leaving_out)
  if whole.sign() == 0 { none } else { @visible(part, leaving_out).over(whole) }
}

fn Model.add(edit self, other: Model, factor: Number) {
  for i, edit mass in @masses { mass = mass.plus(other.masses[i].times(factor)) }
  for part in other.order { @order.push_unique(part) }
  @order = @order.filter(part => @masses[Int(part)].sign() != 0)
}

// Solves `part + k * its part == target * (whole + k * its whole)` for k.
fn Model.multiple_for(
  self,
  part: Part,
  target: Number,
  additive: Model,
  leaving_out: [Part],
  supply: Supply,
) -> Number? {
  current = try @share(part, leaving_out)
  if current == target { return number(0) }
  strength = try additive.share(part, leaving_out)
  if strength == target { return none }
  visible_mass = @total(leaving_out).times(target.minus(current)).over(strength.minus(target))
  k = visible_mass.over(additive.total(leaving_out))
  if k.sign() < 0 or (supply is :on_hand and k.minus(number(1)).sign() > 0) { none } else { k }
}

// Checks a range's two ends, and that it has its limit just if some amount gives that.
fn Model.check_reach(
  self,
  reach: Reach,
  part: Part,
  additive: Model,
  leaving_out: [Part],
  supply: Supply,
) {
  var with_all = copy self
  with_all.add(additive, number(1))
  approached = if supply is :unlimited { additive.share(part, leaving_out) } else { none }
  limit = exact(reach.limit.fraction)
  expect exact(reach.current.fraction) == @share(part, leaving_out)
  expect limit == (approached else with_all.share(part, leaving_out))
  expect reach.includes_limit
    == (@multiple_for(part, limit, additive, leaving_out, supply) is not none)
}

// Checks that there's no share to adjust, and that the refusal has the one that pouring gives.
fn Model.check_no_share(self, refusal: NoShare, part: Part, additive: Model, leaving_out: [Part]) {
  var with_some = copy self
  with_some.add(additive, number(1, 3))
  expect @total(leaving_out).sign() == 0
  expect refusal.reachable.map(only => exact(only.fraction)) == with_some.share(part, leaving_out)
}

// A mixture beside its model.
data Vessel { real: Mixture<Part> = Mixture.new(), model: Model = Model {} }

fn Vessel.check(self, leaving_out: [Part]) {
  expect exact(@real.total()) == @model.total()
  expect @real.is_empty() == (@model.total().sign() == 0)
  expect @real == Mixture.of(@real.masses().reversed())
  expect @real.masses().map(entry => entry.0) == @model.order
  expect @real.shares(leaving_out).map(entry => entry.0)
    == @model.order.filter(part => not leaving_out.has(part))
  listed = Map.of_pairs(@real.masses())
  shares = Map.of_pairs(@real.shares(leaving_out))
  for part in Part.all {
    mass = @model.masses[Int(part)]
    share = @model.share(part, leaving_out)
    is_shown = @model.visible(part, leaving_out).sign() > 0
    expect exact(@real.mass_of(part)) == mass and mass.sign() >= 0
    expect listed.get(part).map(found => exact(found))
      == if mass.sign() > 0 { some(mass) } else { none }
    expect @real.share_of(part, leaving_out).map(found => exact(found.fraction)) == share
    expect shares.get(part).map(found => exact(found.fraction))
      == if is_shown { share } else { none }
  }
}

fn Vessel.add(edit self, part: Part, sixths: Int) {
  @real.pour(Mixture.of([(part, Fraction(sixths, 6))]))
  @model.add(pure(part), number(sixths, 6))
}

// Pours in a portion that was really taken from `source`, and moves `expected` between the models.
fn Vessel.receive(edit self, edit source: Vessel, portion: Mixture<Part>, expected: Model) {
  @real.pour(portion)
  @model.add(expected, number(1))
  source.model.add(expected, number(-1))
}

fn Model.times(self, factor: Number) -> Model {
  Model { masses: @masses.map(mass => mass.times(factor)), order: @order }
}

fn Vessel.adjust(
  edit self,
  part: Part,
  twelfths: Int,
  additive: Vessel,
  leaving_out: [Part],
  supply: Supply,
) {
  target = Share(twelfths, 12)
  expected = @model.multiple_for(part, number(twelfths, 12), additive.model, leaving_out, supply)
  reach = @real.reach(part, additive.real, leaving_out, supply)
  expect reach.map(range => exact(range.current.fraction)) == @model.share(part, leaving_out)
  expect (reach is some(range) and range.has(target)) == (expected is not none)
  if reach is some(range) {
    @model.check_reach(range, part, additive.model, leaving_out, supply)
  }

  addition = @real.addition_for(part, target, additive.real, leaving_out, supply) catch problem {
    expect expected is none
    match problem {
      Unreachable(refusal) => expect refusal.target == target and reach == refusal.reach
      NoShare(refusal) => {
        expect reach is none
        @model.check_no_share(refusal, part, additive.model, leaving_out)
      }
    }

    return
  }

  @real.pour(addition)
  @model.add(additive.model, expected else panic("the model can't reach that"))
  expect @real.share_of(part, leaving_out) == target
}

fn Vessel.dilute(edit self, part: Part, twelfths: Int, solvent: Part) {
  target = Share(twelfths, 12)
  expected = @model.multiple_for(part, number(twelfths, 12), pure(solvent), [], :unlimited)
  added = @real.dilute(part, target, solvent) catch problem {
    expect expected is none
    match problem {
      Unreachable(refusal) => {
        expect refusal.target == target
        @model.check_reach(refusal.reach, part, pure(solvent), [], :unlimited)
      }
      NoShare(refusal) => @model.check_no_share(refusal, part, pure(solvent), [])
    }

    return
  }

  expect exact(added) == expected
  @model.add(pure(solvent), exact(added))
}

// With few values, steps often meet at the edges, such as a target that equals a share.
type Twelfths = Int where 0 <= it <= 12

type Step =
  | add(Part, Twelfths)
  | swap_vessels
  | move_share(Twelfths)
  | move_mass(Twelfths)
  | separate(List<(Part, Twelfths)>, Twelfths)
  | adjust(Part, Twelfths, List<Part>, Supply)
  | dilute(Part, Twelfths, Part)

// Exact numbers can double in length with each step.
type Steps = List<Step> where it.size <= 16

test "two vessels agree with the model" (
  start: [Twelfths; 6],
  steps: Steps,
  leaving_out: List<Part>,
) {
  var jug = Vessel {}, cup = Vessel {}
  for i, part in Part.all {
    jug.add(part, start[i])
    cup.add(part, start[i + 3])
  }

  for step in steps {
    run(step, edit jug, edit cup)
    jug.check(leaving_out)
    cup.check([])
    expect (jug.real == cup.real) == (jug.model.masses == cup.model.masses)
  }
}

fn run(step: Step, edit jug: Vessel, edit cup: Vessel) {
  match step {
    :add(part, sixths) => jug.add(part, sixths)
    :swap_vessels => swap(edit jug, edit cup)
    :move_share(twelfths) => {
      portion = jug.real.take_share(Share(twelfths, 12))
      cup.receive(edit jug, portion, jug.model.times(number(twelfths, 12)))
    }
    :move_mass(thirds) => {
      (wanted, total) = (number(thirds, 3), jug.model.total())
      if total.minus(wanted).sign() < 0 {
        expect jug.real.take_mass(Fraction(thirds, 3)) fails NotEnough(refusal)
          and (exact(refusal.wanted), exact(refusal.available)) == (wanted, total)
        return
      }

      portion = jug.real.take_mass(Fraction(thirds, 3))
      cup.receive(
        edit jug,
        portion,
        if thirds == 0 { Model {} } else { jug.model.times(wanted.over(total)) },
      )
    }
    :separate(listed, others) => {
      rates = Map.of_pairs(listed)
      recovered = jug.real.separate(
        Map.of(listed, ((part, rate)) => (part, Share(rate, 12))),
        Share(others, 12),
      )
      masses = Part.all.map(
        part => jug.model.masses[Int(part)].times(number(rates.get(part) else others, 12))
      )
      cup.receive(edit jug, recovered, Model { masses, order: jug.model.order })
    }
    :adjust(part, twelfths, leaving_out, supply) =>
      jug.adjust(part, twelfths, cup, leaving_out, supply)
    :dilute(part, twelfths, solvent) => jug.dilute(part, twelfths, solvent)
  }
}

test "every small pair of mixtures, and every target" {
  (leaving_out, supply) = (each<List<Part>>([], [:water], [:sugar]), each(Supply.all))
  for base_code in 0..27 {
    for additive_code in 0..27 {
      (base, additive) = (small_vessel(base_code), small_vessel(additive_code))
      for twelfths in [0, 3, 4, 6, 8, 12] {
        var adjusted = copy base
        adjusted.adjust(:sugar, twelfths, additive, leaving_out, supply)
        expect Part.all.all(
          part => exact(adjusted.real.mass_of(part)) == adjusted.model.masses[Int(part)]
        )
      }
    }
  }
}

test "two small mixtures are equal just if their masses are" {
  for code in 0..27 {
    for other_code in 0..27 {
      expect (small_vessel(code).real == small_vessel(other_code).real) == (code == other_code)
    }
  }
}

test "every small mixture, diluted to every target" {
  solvent = each(Part.all)
  for code in 0..27 {
    for twelfths in 0..=12 {
      var diluted = small_vessel(code)
      diluted.dilute(:sugar, twelfths, solvent)
      diluted.check([])
    }
  }
}

// Each digit of the code, in base 3, is a component's mass.
fn small_vessel(code: Int) -> Vessel {
  var vessel = Vessel {}
  for i, part in Part.all { vessel.add(part, code / 3.pow(i) % 3) }
  vessel
}
