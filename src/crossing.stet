// What a traveling cabin weighs on a beam, and what a support has to give. Only claims use this.
import ./beam { Beam, Load, Support }
import ./ratio { Ratio, difference, product, sum, whole }
import ./sections { Cut }
import ./statics
import ./trip { CabinLoad, Component, CabinPosition }

pub spec fn place_of(load: CabinLoad, position: CabinPosition) -> Ratio {
  sum(position.at.value(), load.ahead.value())
}

pub spec fn is_on(load: CabinLoad, subject: Beam, position: CabinPosition) -> Bool {
  at = place_of(load, position)
  match position.approach {
    :exactly => ratio.is_within(at, whole(0), subject.length.value())
    :from_left => Cut { at, side: :left }.is_on(subject)
    :from_right => Cut { at, side: :right }.is_on(subject)
  }
}

// The weight of all the loads on a beam, and their turning effect about its left end.
pub spec data Burden { weight: Ratio, turning: Ratio }

pub spec fn burden_of(loads: [Load]) -> Burden {
  Burden { weight: statics.total_weight(loads), turning: statics.total_turning(loads) }
}

pub spec fn burden(fixed: Beam, cabin: [CabinLoad], position: CabinPosition?) -> Burden {
  decreases cabin.size

  last = cabin.last() else return burden_of(fixed.loads)
  rest = burden(fixed, cabin[..cabin.size - 1], position)
  there = position else return rest
  if not is_on(last, fixed, there) { return rest }
  Burden {
    weight: sum(rest.weight, last.force.value()),
    turning: sum(rest.turning, product(last.force.value(), place_of(last, there))),
  }
}

// The value balances the turning effects about a pivot, if it acts at the end of this arm.
pub spec fn Burden.is_balanced(self, pivot: Ratio, arm: Ratio, value: Ratio) -> Bool {
  @turning == sum(product(@weight, pivot), product(value, arm))
}

// A wall takes the whole weight, and the moment about itself. Each of two other supports takes no
// moment, and balances the moment about the other one.
pub spec fn Burden.needs(
  self,
  supports: [Support],
  index: Int,
  component: Component,
  value: Ratio,
) -> Bool {
  match supports {
    [wall] => match component {
      :force => value == @weight
      :couple => @is_balanced(wall.at.value(), whole(1), value)
    }
    [first, second] => {
      own = if index == 0 { first.at.value() } else { second.at.value() }
      other = if index == 0 { second.at.value() } else { first.at.value() }
      match component {
        :force => own != other and @is_balanced(other, difference(own, other), value)
        :couple => value == whole(0)
      }
    }
    else => false
  }
}
