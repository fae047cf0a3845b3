// Supposes that one measurement were off. A trial's small error and a slip both take this shape.
import ./inputs
import ./measurement { Measurement, Unit }

// The measurement `name` is taken to be `amount` more than it states. A right angle, a parallel or
// a perpendicular has no value, and is turned by that much.
pub data Deviation { name: Text, amount: F64, unit: Unit }

pub fn Deviation.either_way(self) -> List<Deviation> {
  [self, Deviation { ..self, amount: -@amount }]
}

// Returns the value as it would be typed for `--set`. Going by way of that text means that a
// deviation is refused just where `--set` would refuse it.
pub fn Deviation.typed_value(self, stated: Measurement) -> Text {
  value = stated.value() else panic("only a distance or an angle has a value to set")
  (value + @amount).without_exponent()
}

// Returns a distance or an angle with its new value, or none if `--set` would refuse that.
pub fn Deviation.applied_to(self, stated: Measurement) -> Measurement? {
  inputs.with_value(@name, stated, @typed_value(stated)) catch _ { return none }
}
