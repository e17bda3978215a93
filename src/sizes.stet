// Amounts of data, and how people write them.

// An exabyte. The limit is only here so that the arithmetic on sizes can't overflow.
pub const max_bytes = 1_000_000_000_000_000_000

pub type ByteCount = Int where 0 <= it <= max_bytes

// The size of a product, a fair share or a capacity.
pub type Amount = Int where 1 <= it <= max_bytes

table Unit  | symbol: Str | zeros: Int {
  terabytes | "TB"        | 12
  gigabytes | "GB"        | 9
  megabytes | "MB"        | 6
  kilobytes | "kB"        | 3
  bytes     | "B"         | 0
}

// Reads a size such as 1.5MB, which has to be a whole number of bytes. The unit is required, so
// that neither a bare count of megabytes nor a line that was cut short is taken for a tiny size.
pub fn parse(text: Str) -> Amount? {
  unit = try Unit.all.first_where(each => text.ends_with(each.symbol))
  (whole, after_point) = text.trim_suffix(unit.symbol).cut('.')
  if whole.is_empty() or after_point == "" { return none }
  var fraction = copy (after_point else "")
  while fraction.ends_with("0") { _ = fraction.pop() }
  if fraction.size > unit.zeros { return none }
  Amount.of(try "{whole}{fraction.pad_end(unit.zeros, '0')}".parse_digits(10))
}

// Writes a size exactly, in the largest unit that it fills.
pub fn format(size: i128) -> Text {
  unit = Unit.all.first_where(each => size >= 10.pow(each.zeros)) else Unit.bytes
  scale = 10.pow(unit.zeros)
  if size % scale == 0 { return "{size / scale}{unit.symbol}" }
  var fraction = Int(size % scale).zero_pad(unit.zeros)
  while fraction.ends_with("0") { _ = fraction.pop() }
  "{size / scale}.{fraction}{unit.symbol}"
}
