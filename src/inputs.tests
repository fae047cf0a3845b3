import ./plan { read_plan }

type Tenths = Int where 1 <= it <= 3599

test "an angle takes new values exactly when all of them are on its own side of 180" (
  stated: Tenths,
  typed: List<Tenths>,
) {
  if stated == 1800 { return }
  measurements = read_plan("corner: angle A B C {F64(stated) / 10}").measurements
  for count in 0..=typed.size {
    values: List<(Text, Text)> = typed[..count].map(tenths => ("corner", "{F64(tenths) / 10}"))
    is_taken = {
      _ = with_values(measurements, values)
      true
    } catch _ {
      false
    }

    expect is_taken == typed[..count].all(tenths => (tenths - 1800) * (stated - 1800) > 0)
  }
}

type Wall = Int where 0 <= it <= 2
type Meters = Int where 1 <= it <= 99

test "each measurement has the last value that it was given, or else its own" (
  typed: List<(Wall, Meters)>,
) {
  measurements =
    read_plan("w0: distance A B 100\nw1: distance B C 100\nw2: distance C D 100").measurements
  changed = with_values(measurements, typed.map(((wall, meters)) => ("w{wall}", "{meters}")))
  for wall in 0..=2 {
    expected = typed.last_where(((named, _)) => named == wall).map(last => F64(last.1)) else 100.0
    expect changed["w{wall}"].value() == expected
  }
}
