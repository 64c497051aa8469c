// Fractions that are saved in a format, and read back.
import bytes { Bytes }
import privacyloss { Fraction, Loss }
import ./helpers { laplace_total, number }

data Entry is Bytes { epsilon: Fraction, delta: Fraction }

// It's saved just as an Entry is, but can hold any text.
data RawEntry is Bytes { epsilon: Text, delta: Text }

fn read_from_bytes(delta: Str) -> Fraction? {
  bytes.try_decode<Entry>(bytes.encode(RawEntry { epsilon: "1", delta }))?.delta
}

test "a saved number whose exponent stands for too many digits is refused" {
  for text in ["1e-5000", "1e330000000", "1e-999999999999", "1/1e999999999999"] {
    expect read_from_bytes(text) is none
  }

  expect read_from_bytes("1e-4999") == number("1e-4999")
  expect read_from_bytes("1/330000000") == Fraction(1, 330_000_000)
}

test "a fraction reads back from bytes however long it is" {
  entry = Entry {
    epsilon: laplace_total(400).epsilon else panic("there's no plain ε"),
    delta: Fraction.parse("1e-6000", max_digits: 6001),
  }

  expect bytes.try_decode<Entry>(bytes.encode(entry)) == entry
}
