// Gives measurements other values.
import unicode
import ./measurement { Measurement, Measurements }
import ./program { Program }
import ./syntax { Mistake, read_angle, read_length }

// Each of `values` is a measurement's name and its new value, as they were typed. If a name
// comes twice, its last value counts.
pub fn with_values(measurements: Measurements, values: [(Text, Text)]) -> Measurements {
  // No angle is taken across 180, where its corner would have to bend the other way.
  claim if succeeds {
    every name, before in measurements {
      result.get(name) is some(after) and bends_alike(before, after)
    }
  }

  var changed = copy measurements
  for (typed_name, value) in values {
    name = unicode.nfc(typed_name)
    stated = measurements.get(name)
      else fail Mistake { message: "no measurement is named `{typed_name}`" }
    changed[name] = with_value(name, stated, value)
  }

  changed
}

// Returns a saved program with other values, as `--set` gives them.
pub fn program_with(program: Program, values: [(Text, Text)]) -> Program {
  measurements = with_values(program.measurements, values)
  program.with_inputs(measurements) catch _ {
    panic("a new value doesn't change what a measurement is of")
  }
}

pub fn with_value(name: Str, measurement: Measurement, value: Str) -> Measurement {
  match measurement {
    :distance(from, to, _) => :distance(from, to, read_length(value))
    :angle(from, corner, to, stated) => {
      degrees = read_angle(value)

      // Only a side says which way a corner bends, so 182 would be drawn just as 178 is.
      if (degrees > 180) != (stated > 180) {
        fail Mistake {
          message: "{name} can't cross 180, from {stated.without_exponent()} to "
            + "{degrees.without_exponent()}; change its value and its side in the plan",
        }
      }

      :angle(from, corner, to, degrees)
    }
    else => fail Mistake { message: "`{measurement.written()}` has no value to change" }
  }
}

spec fn bends_alike(before: Measurement, after: Measurement) -> Bool {
  if before is :angle(_, _, _, was) {
    after is :angle(_, _, _, now) and ((was < 180 and now < 180) or (was > 180 and now > 180))
  } else {
    true
  }
}
