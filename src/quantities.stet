// Writes a count of any size with its unit, as in "1 round" or "65715300 rounds".
import big { Nat }

// The count has no commas, so that it can be pasted after `run --rounds`.
pub fn quantity(count: Nat, unit: Str) -> Text {
  claim result.bytes
    == decimal(count.value())
      + " ".bytes
      + unit.bytes
      + if count.value() == 1 { "".bytes } else { "s".bytes }

  if count.to_u64() == 1 { "1 {unit}" } else { "{count.decimal()} {unit}s" }
}
