// Gives measurements other values.
import unicode
import ./measurement { Measurements }
import ./syntax { Mistake, read_angle, read_length }

// Each of `values` is a measurement's name and its new value, as they were typed.
pub fn with_values(take measurements: Measurements, values: [(Text, Text)]) -> Measurements {
  for (name, value) in values {
    edit measurement = measurements.get(unicode.nfc(name))
      else fail Mistake { message: "no measurement is named `{name}`" }
    measurement = match measurement {
      :distance(from, to, _) => :distance(from, to, read_length(value))
      :angle(from, corner, to, _) => :angle(from, corner, to, read_angle(value))
      else => fail Mistake { message: "`{measurement.written()}` has no value to change" }
    }
  }

  measurements
}
