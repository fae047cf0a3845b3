// Gives measurements other values.
import unicode
import ./measurement { Measurement, Measurements }
import ./syntax { Mistake, read_angle, read_length }

// Each of `values` is a measurement's name and its new value, as they were typed.
pub fn with_values(take measurements: Measurements, values: [(Text, Text)]) -> Measurements {
  // No angle is taken across 180, where its corner would have to bend the other way.
  claim if succeeds {
    every name, before in old measurements {
      result.get(name) is some(after) and bends_alike(before, after)
    }
  }

  for (name, value) in values {
    edit measurement = measurements.get(unicode.nfc(name))
      else fail Mistake { message: "no measurement is named `{name}`" }
    measurement = match measurement {
      :distance(from, to, _) => :distance(from, to, read_length(value))
      :angle(from, corner, to, _) => :angle(from, corner, to, read_angle(value))
      else => fail Mistake { message: "`{measurement.written()}` has no value to change" }
    }
  }

  measurements
}

spec fn bends_alike(before: Measurement, after: Measurement) -> Bool {
  if before is :angle(_, _, _, was) {
    after is :angle(_, _, _, now) and ((was < 180 and now < 180) or (was > 180 and now > 180))
  } else {
    true
  }
}
