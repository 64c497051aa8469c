// Fractions that are saved in a format, and read back.
import bytes { Bytes }
import csv { Csv }
import json { Json }
import privacyloss { BadNumber, Fraction }
import ./helpers { laplace_total, number }

data Entry is Bytes, Csv, Json { epsilon: Fraction, delta: Fraction }

// It's saved just as an Entry is, but can hold any text.
data RawEntry is Bytes { epsilon: Text, delta: Text }

fn read_from_bytes(delta: Str) -> Fraction? {
  bytes.try_decode<Entry>(bytes.encode(RawEntry { epsilon: "1", delta }))?.delta
}

type Format = bytes | csv | json

fn Format.read(self, delta: Str) -> Fraction? {
  match self {
    :bytes => read_from_bytes(delta)
    :csv => (csv.decode<Entry>("epsilon,delta\n1,{delta}", ',') catch _ { return none })[0].delta
    :json => json.try_decode<Entry>("\{\"epsilon\": 1, \"delta\": \"{delta}\"}")?.delta
  }
}

test "a saved number whose exponent stands for too many digits is refused" {
  for text in ["1e-5000", "1e330000000", "1e-999999999999", "1/1e999999999999"] {
    expect read_from_bytes(text) is none
  }

  expect read_from_bytes("1e-4999") == number("1e-4999")
  expect read_from_bytes("1/330000000") == Fraction(1, 330_000_000)
}

fn plain_epsilon(releases: Int) -> Fraction {
  laplace_total(releases).epsilon else panic("there's no plain ε")
}

test "a fraction reads back from bytes however long it is" {
  entry = Entry { epsilon: plain_epsilon(400), delta: Fraction.parse("1e-6000", max_digits: 6001) }
  expect bytes.try_decode<Entry>(bytes.encode(entry)) == entry
}

type NearTheLimit = Int where 4998 <= it <= 5003

test "in any format, a number with an exponent is read just if it stands for 5,000 digits or fewer" (
  format: Format,
  digits: NearTheLimit,
  is_capital: Bool,
) {
  // Each of these has `digits` digits when it's written out.
  large: List<Text> = ["7e{digits - 1}", "0.25e+{digits}"]
  spellings = large + [
    "7e-{digits - 1}",
    "12.5e-{digits - 2}",
    "{"7".repeat(digits)}e0",
    "0.{"7".repeat(digits - 2)}e-1",
  ]

  for spelling in spellings {
    written = if is_capital { spelling.upper_ascii() } else { spelling }
    for text in [written, "{written}/3", "3/ {written}"] {
      // The CSV reader refuses such a cell itself, as one that a spreadsheet may have rounded.
      looks_rounded = format == :csv and text == written and large.has(spelling)
      expected = if digits <= 5000 and not looks_rounded {
        some(Fraction.parse(text))
      } else {
        none
      }

      expect format.read(text) == expected
    }
  }
}

test "in bytes, an exponent on one side of a slash doesn't limit the other" {
  long = "7".repeat(6000)
  for text in ["1e3/{long}", "{long}/1e3"] {
    expect read_from_bytes(text) == Fraction.parse(text, max_digits: 6000)
  }
}

test "JSON refuses a total that's too long with a message that names the limit" {
  (short, long) = (plain_epsilon(300), plain_epsilon(400))
  expect json.decode<Fraction>(json.encode(short)) == short
  _ = json.decode<Fraction>(json.encode(long)) catch e {
    expect "{e}".contains("at most 5,000 digits")
    return
  }

  panic("the long total was read")
}

// The words of a format's message that rule out text with this fault.
fn rule_against(fault: BadNumber) -> Text {
  match fault {
    :malformed | :not_finite => "must be a number"
    :negative => "isn't negative"
    :too_long(max_digits) => "at most {max_digits.with_commas()} digits"
  }
}

test "a format's refusal gives the rule that the text broke" {
  side = each("ten", "1/0", "-1", "1e-5000", "7".repeat(5001), "0.{"7".repeat(5000)}")
  text = each(side, "{side}/3", "3/{side}")
  _ = Fraction.parse(text) catch fault {
    from_json = "{json.decode<Fraction>("\"{text}\"")}" catch e { "{e}" }
    from_csv = "{csv.decode<Entry>("epsilon,delta\n1,{text}", ',').size}" catch e { "{e}" }
    expect from_json.contains(rule_against(fault)) and from_csv.contains(rule_against(fault))
    return
  }

  panic("the text was read")
}

test "a long fraction reads back from JSON in the way that README.md gives" {
  for epsilon in [plain_epsilon(400), Fraction.parse("1e6000", max_digits: 6001)] {
    saved = json.encode("{epsilon}")
    text = json.decode<Text>(saved)
    expect Fraction.parse(text, max_digits: text.size) == epsilon
    expect saved == json.encode(epsilon)
  }
}
