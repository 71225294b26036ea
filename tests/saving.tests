// Saves and reads bounds as a user's program does, with only what the package makes public.
import bounded { Bounds, Mode, OutOfRange }
import bytes { Bytes }
import codec
import json { Json }
import ./extremes { least, widest }

data Account is Json, Bytes { name: Text, limit: Bounds }
data Mixer is Json, Bytes { ranges: List<Bounds> }

// The same fields as bounds, but with no rule, so that it can write an empty range.
data Unchecked is Json, Bytes { low: Int, high: Int, mode: Mode }

const account = Account { name: "x", limit: Bounds(0, 5, :reject) }
const mixer = Mixer { ranges: [Bounds(0, 5, :reject), Bounds(-300, -7, :wrap), widest(:clamp)] }

test "an account is saved with its limit, which works when it's read back" {
  saved = `{"name":"x","limit":{"low":0,"high":5,"mode":"reject"}}`
  expect json.encode(account) == saved

  loaded = json.decode<Account>(saved)
  expect loaded == account
  expect loaded.limit.add(3, 3) fails OutOfRange { value: 6, low: 0, high: 5 }
}

test "JSON is read in any order, and written in one" {
  bounds = json.decode<Bounds>(`{"mode":"wrap","high":7,"low":7}`)
  expect bounds == Bounds(7, 7, :wrap)
  expect json.encode(bounds) == `{"low":7,"high":7,"mode":"wrap"}`
  expect bounds.add(1, 1) == 7
}

test "a mode that was set later is the one that's used and saved" {
  var bounds = Bounds(0, 5, :reject)
  bounds.mode = :wrap
  expect bounds.add(3, 3) == 0
  expect json.encode(bounds) == `{"low":0,"high":5,"mode":"wrap"}`
}

test "the widest range is saved exactly" {
  saved = `{"low":-9223372036854775808,"high":9223372036854775807,"mode":"clamp"}`
  expect json.decode<Bounds>(saved) == widest(:clamp)
  expect json.encode(widest(:clamp)) == saved
  expect bytes.try_decode<Bounds>(bytes.encode(widest(:clamp))) == widest(:clamp)
}

test "a list of bounds has the JSON that 71adba2 wrote" {
  ranges = `[{"low":0,"high":5,"mode":"reject"},{"low":-300,"high":-7,"mode":"wrap"},`
    + `{"low":-9223372036854775808,"high":9223372036854775807,"mode":"clamp"}]`

  expect json.decode<Mixer>(`{"ranges":` + ranges + "}") == mixer
  expect json.encode(mixer) == `{"ranges":` + ranges + "}"
  expect json.decode<List<Bounds>>(ranges) == mixer.ranges
  expect json.encode(mixer.ranges) == ranges
}

fn read_node(text: Str) -> Bounds { json.parse(text).root().decode<Bounds>() }
fn read_node_strictly(text: Str) -> Bounds { json.parse(text).root().decode_strict<Bounds>() }

// Expects an error from every reader, and when the text is in a record or a list.
fn expect_refused(limit: Str) {
  expect json.decode<Bounds>(limit) fails json.Error
  expect json.try_decode<Bounds>(limit) is none
  expect json.decode_strict<Bounds>(limit) fails json.Error
  expect read_node(limit) fails json.Error
  expect read_node_strictly(limit) fails json.Error
  expect json.decode<Account>(`{"name":"x","limit":` + limit + "}") fails json.Error
  expect json.decode<List<Bounds>>("[{json.encode(widest(:clamp))},{limit}]") fails json.Error
}

test "JSON that holds an empty range is refused" {
  expect_refused(
    each(
      `{"low":9,"high":5,"mode":"reject"}`,
      `{"mode":"wrap","high":5,"low":6}`,
      `{"low":9223372036854775807,"high":-9223372036854775808,"mode":"clamp"}`,
      `{"low":0,"high":5,"mode":"reject","low":9}`,
    )
  )
}

test "an end has to be a whole number that fits in an Int" {
  expect_refused(
    each(
      `{"low":0,"high":9223372036854775808,"mode":"clamp"}`,
      `{"low":-9223372036854775809,"high":0,"mode":"clamp"}`,
      `{"low":0,"high":18446744073709551621,"mode":"clamp"}`,  // This would wrap to 5.
      `{"low":0,"high":5.5,"mode":"clamp"}`,
      `{"low":0,"high":5.0000000000000000001,"mode":"clamp"}`,  // As a float, this would be 5.
      `{"low":0,"high":"5","mode":"clamp"}`,
      `{"low":null,"high":5,"mode":"clamp"}`,
    )
  )
}

test "an unknown mode is refused" {
  expect_refused(`{"low":0,"high":5,"mode":` + each(`"saturate"`, `"Clamp"`, "0", "null") + "}")
}

test "nothing that's missing gets a default" {
  expect_refused(
    each(`{"low":0,"high":5}`, `{"high":5,"mode":"clamp"}`, `{"low":0,"mode":"clamp"}`, `{}`)
  )
}

test "an end may be written as 5.0, but not in a way that a float may have rounded" {
  expect json.decode<Bounds>(`{"low":0.0,"high":5.0,"mode":"reject"}`) == account.limit
  expect_refused(`{"low":0,"high":9007199254740993.0,"mode":"wrap"}`)
  expect_refused(`{"low":0,"high":1e2,"mode":"wrap"}`)
}

fn expect_read_unless_strict(saved: Str, bounds: Bounds) {
  expect json.decode<Bounds>(saved) == bounds
  expect json.try_decode<Bounds>(saved) == bounds
  expect read_node(saved) == bounds
}

fn with_high_end(high: Str) -> Text { `{"low":0,"high":` + high + `,"mode":"reject"}` }

test "an end with no point or exponent is safe with every reader" (drawn: Bounds) {
  bounds = each(Bounds(0, 5, :reject), widest(:clamp), drawn)
  saved = "\{\"low\":{bounds.low},\"high\":{bounds.high},\"mode\":\"{bounds.mode}\"}"
  expect_read_unless_strict(saved, bounds)
  expect json.decode_strict<Bounds>(saved) == bounds
  expect read_node_strictly(saved) == bounds
}

test "only a strict reader refuses an end of 5.0" {
  saved = with_high_end("5.0")
  expect_read_unless_strict(saved, Bounds(0, 5, :reject))
  expect json.decode_strict<Bounds>(saved) fails json.Error
  expect read_node_strictly(saved) fails json.Error
}

test "every reader refuses an end of 5.00" { expect_refused(with_high_end("5.00")) }

test "a member that appears twice is refused, even if the two agree" {
  again = each(`"low":0`, `"high":5`, `"mode":"reject"`)
  expect_refused(`{"low":0,"high":5,"mode":"reject",` + again + "}")
}

test "an unknown member is skipped, unless the reader is strict" {
  saved = `{"low":0,"high":5,"mode":"reject","step":1}`
  expect json.decode<Bounds>(saved) == account.limit
  expect json.decode_strict<Bounds>(saved) fails json.Error
}

test "reading accepts just the ranges that can be made" (fields: Unchecked) {
  made: Bounds? = Bounds(fields.low, fields.high, fields.mode) catch _ { none }
  expect json.try_decode<Bounds>(json.encode(fields)) == made
  expect bytes.try_decode<Bounds>(bytes.encode(fields)) == made
  if made is some(bounds) {
    expect json.encode(bounds) == json.encode(fields)
    expect bytes.encode(bounds) == bytes.encode(fields)
  }
}

// 71adba2 wrote these bytes for `account` and `mixer`, so they must never change.
const old_account = "82df30eeeb4178837c0cd0252084c0f24f0005"

const old_mixer =
  "811468a3037c0cd0252084c0f24f0005c07e8b392b0126c092543fffffffffffffff7f1fffffffffffffff7f"

fn from_hex(digits: Str) -> List<u8> { codec.from_hex(digits) else panic("it isn't hex") }

test "an account has the bytes that 71adba2 wrote" {
  expect bytes.try_decode<Account>(from_hex(old_account)) == account
  expect codec.hex(bytes.encode(account)) == old_account
}

test "a list of bounds has the bytes that 71adba2 wrote" {
  expect bytes.try_decode<Mixer>(from_hex(old_mixer)) == mixer
  expect codec.hex(bytes.encode(mixer)) == old_mixer
  expect bytes.try_decode<List<Bounds>>(bytes.encode(mixer.ranges)) == mixer.ranges
}

test "bytes that hold an empty range are refused" {
  expect bytes.try_decode<Account>(from_hex(old_account.replace("0005", "0905"))) is none

  // A list is laid out as a table, which is read in another way.
  expect bytes.try_decode<Mixer>(from_hex(old_mixer.replace("0005", "0905"))) is none
}

// Each of these differs from bounds in one field.
data NoLow is Bytes { high: Int, mode: Mode }
data NoHigh is Bytes { low: Int, mode: Mode }
data NoMode is Bytes { low: Int, high: Int }
data ExtraField is Bytes { low: Int, high: Int, mode: Mode, step: Int }
data UnsignedEnd is Bytes { low: Int, high: u64, mode: Mode }
data FloatEnd is Bytes { low: Int, high: F64, mode: Mode }
data OtherMode is Bytes { low: Int, high: Int, mode: OtherModes }
type OtherModes = clamp | saturate | mode7631

fn read_as_bounds<T: Bytes<bytes.Anywhere>>(record: T) -> Bounds? {
  bytes.try_decode<Bounds>(bytes.encode(record))
}

test "bytes with a missing field are refused" {
  expect read_as_bounds(NoLow { high: 5, mode: :clamp }) is none
  expect read_as_bounds(NoHigh { low: 0, mode: :clamp }) is none
  expect read_as_bounds(NoMode { low: 0, high: 5 }) is none
}

test "bytes with an extra field are refused" {
  record = ExtraField { low: 0, high: 5, mode: :reject, step: each(0, 1) }
  expect read_as_bounds(record) is none
  expect bytes.try_decode<List<Bounds>>(bytes.encode(List.filled(2, record))) is none
}

test "bytes with an end that isn't an Int are refused" {
  low = least  // Whatever Int the high end was taken for, the range wouldn't be empty.
  expect read_as_bounds(UnsignedEnd { low, high: (1 << 63) - 1, mode: :clamp }) == widest(:clamp)
  expect read_as_bounds(UnsignedEnd { low, high: 1 << 63, mode: :clamp }) is none
  expect read_as_bounds(FloatEnd { low, high: 5.5, mode: :clamp }) is none
}

test "bytes with an unknown mode are refused" {
  expect read_as_bounds(OtherMode { low: 0, high: 5, mode: :clamp }) == Bounds(0, 5, :clamp)
  expect read_as_bounds(OtherMode { low: 0, high: 5, mode: :saturate }) is none
}

// Bytes hold only a short hash of a name, and this one's is the same as that of `reject`.
test "another type's bytes may read as bounds" {
  expect read_as_bounds(OtherMode { low: 0, high: 5, mode: :mode7631 }) == Bounds(0, 5, :reject)
}

test "bytes with one bit flipped may read as other bounds" {
  expect bytes.try_decode<Account>(from_hex(old_account.replace("0005", "0007")))?.limit
    == Bounds(0, 7, :reject)
}

test "damaged bytes give an error or a range that isn't empty" {
  saved = from_hex(old_mixer)
  for at in 0..saved.size {
    expect bytes.try_decode<Mixer>(saved[..at]) is none

    var damaged = copy saved
    for byte in 0..256 {
      damaged[at] = u8(byte)
      loaded = bytes.try_decode<Mixer>(damaged) else continue

      // The compiler may take `low <= high` for granted of bounds, so this looks at a copy.
      for fields in json.decode<List<Unchecked>>(json.encode(loaded.ranges)) {
        expect fields.low <= fields.high
      }
    }
  }
}
