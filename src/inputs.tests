import ./plan { read_plan }

type Tenths = Int where 1 <= it <= 3599

test "an angle takes new values exactly when all of them are on its own side of 180" (
  stated: Tenths,
  typed: List<Tenths>,
) {
  if stated == 1800 { return }
  measurements = read_plan("corner: angle A B C {F64(stated) / 10}").measurements
  for count in 0..=typed.size {
    values: List<(Text, Text)> = typed[..count].map(tenths => ("corner", "{F64(tenths) / 10}"))
    is_taken = {
      _ = with_values(measurements, values)
      true
    } catch _ {
      false
    }

    expect is_taken == typed[..count].all(tenths => (tenths - 1800) * (stated - 1800) > 0)
  }
}
