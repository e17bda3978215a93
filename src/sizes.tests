test "sizes are read in powers of 1,000" {
  expect parse("7B") == 7 and parse("2kB") == 2_000 and parse("1.5MB") == 1_500_000
  expect parse("0.25GB") == 250_000_000 and parse("1.0B") == 1 and parse("1000000TB") == max_bytes
}

test "a size needs a unit, and a whole number of bytes that's in range" {
  expect parse(each("", "12", "12M", "12mb", "MB", ".5MB", "1.MB", "1.2.3MB", "1e3B")) is none
  expect parse(each("0B", "-1B", "+1B", "0.5B", "1.0001kB", "1000001TB", "99999999999TB")) is none
}

test "sizes are written exactly" {
  expect [0, 999, 1_000, 1_050_000, 33_333_333].map(size => format(size))
    == ["0B", "999B", "1kB", "1.05MB", "33.333333MB"]
}

test "a size reads back as it was written" (size: Amount) { expect parse(format(size)) == size }
