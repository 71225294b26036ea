// Saves and reads bounds as a user's program does, with only what the package makes public.
import bounded { Bounds, Mode, OutOfRange }
import bytes { Bytes }
import codec
import json { Json }
import ./extremes { least, widest }

data Account is Json, Bytes { name: Text, limit: Bounds }
data Mixer is Json, Bytes { ranges: List<Bounds> }

// The same fields as bounds, but with no rule, so that it can write an empty range.
data Unchecked is Json, Bytes { low: Int, high: Int, mode: Mode }

const account = Account { name: "x", limit: Bounds(0, 5, :reject) }
const mixer = Mixer { ranges: [Bounds(0, 5, :reject), Bounds(-300, -7, :wrap), widest(:clamp)] }

// Earlier versions wrote these for `account`, `mixer` and its ranges. Users still have such data,
// so they must never change. The bytes are in hex.
const account_json = `{"name":"x","limit":{"low":0,"high":5,"mode":"reject"}}`
const account_hex = "82df30eeeb4178837c0cd0252084c0f24f0005"

const ranges_json = `[{"low":0,"high":5,"mode":"reject"},{"low":-300,"high":-7,"mode":"wrap"},`
  + `{"low":-9223372036854775808,"high":9223372036854775807,"mode":"clamp"}]`

const mixer_hex =
  "811468a3037c0cd0252084c0f24f0005c07e8b392b0126c092543fffffffffffffff7f1fffffffffffffff7f"

fn from_hex(digits: Str) -> List<u8> { codec.from_hex(digits) else panic("it isn't hex") }

// What's saved, and that it reads back.

test "an account has the JSON that earlier versions wrote, and its limit works when it's read" {
  expect json.encode(account) == account_json

  loaded = json.decode<Account>(account_json)
  expect loaded == account
  expect loaded.limit.add(3, 3) fails OutOfRange { value: 6, low: 0, high: 5 }
}

test "a list of bounds has the JSON that earlier versions wrote" {
  mixer_json = `{"ranges":` + ranges_json + "}"
  expect json.decode<Mixer>(mixer_json) == mixer
  expect json.encode(mixer) == mixer_json
  expect json.decode<List<Bounds>>(ranges_json) == mixer.ranges
  expect json.encode(mixer.ranges) == ranges_json
}

test "an account has the bytes that earlier versions wrote" {
  expect bytes.try_decode<Account>(from_hex(account_hex)) == account
  expect codec.hex(bytes.encode(account)) == account_hex
}

test "a list of bounds has the bytes that earlier versions wrote" {
  expect bytes.try_decode<Mixer>(from_hex(mixer_hex)) == mixer
  expect codec.hex(bytes.encode(mixer)) == mixer_hex
  expect bytes.try_decode<List<Bounds>>(bytes.encode(mixer.ranges)) == mixer.ranges
}

test "JSON is read in any order, and written in one" {
  bounds = json.decode<Bounds>(`{"mode":"wrap","high":7,"low":7}`)
  expect bounds == Bounds(7, 7, :wrap)
  expect json.encode(bounds) == `{"low":7,"high":7,"mode":"wrap"}`
  expect bounds.add(1, 1) == 7
}

test "a mode that was set later is the one that's used and saved" {
  var bounds = Bounds(0, 5, :reject)
  bounds.mode = :wrap
  expect bounds.add(3, 3) == 0
  expect json.encode(bounds) == `{"low":0,"high":5,"mode":"wrap"}`
}

test "the widest range is saved exactly" {
  saved = `{"low":-9223372036854775808,"high":9223372036854775807,"mode":"clamp"}`
  expect json.decode<Bounds>(saved) == widest(:clamp)
  expect json.encode(widest(:clamp)) == saved
  expect bytes.try_decode<Bounds>(bytes.encode(widest(:clamp))) == widest(:clamp)
}

test "reading accepts just the ranges that can be made" (fields: Unchecked) {
  made: Bounds? = Bounds(fields.low, fields.high, fields.mode) catch _ { none }
  expect json.try_decode<Bounds>(json.encode(fields)) == made
  expect bytes.try_decode<Bounds>(bytes.encode(fields)) == made
  if made is some(bounds) {
    expect json.encode(bounds) == json.encode(fields)
    expect bytes.encode(bounds) == bytes.encode(fields)
  }
}

// Which JSON each reader accepts. Two of the five readers are strict, and three are lenient.

fn read_node(text: Str) -> Bounds { json.parse(text).root().decode<Bounds>() }
fn read_node_strictly(text: Str) -> Bounds { json.parse(text).root().decode_strict<Bounds>() }

fn expect_lenient_readers_give(saved: Str, bounds: Bounds) {
  expect json.decode<Bounds>(saved) == bounds
  expect json.try_decode<Bounds>(saved) == bounds
  expect read_node(saved) == bounds
}

fn expect_strict_readers_refuse(saved: Str) {
  expect json.decode_strict<Bounds>(saved) fails json.Error
  expect read_node_strictly(saved) fails json.Error
}

fn expect_all_readers_give(saved: Str, bounds: Bounds) {
  expect_lenient_readers_give(saved, bounds)
  expect json.decode_strict<Bounds>(saved) == bounds
  expect read_node_strictly(saved) == bounds
}

// This also tries the text in a record and in a list.
fn expect_all_readers_refuse(saved: Str) {
  expect_strict_readers_refuse(saved)
  expect json.decode<Bounds>(saved) fails json.Error
  expect json.try_decode<Bounds>(saved) is none
  expect read_node(saved) fails json.Error
  expect json.decode<Account>(`{"name":"x","limit":` + saved + "}") fails json.Error
  expect json.decode<List<Bounds>>("[{json.encode(widest(:clamp))},{saved}]") fails json.Error
}

// The JSON of bounds whose ends are spelled in just this way.
fn spelled(low: Str, high: Str, mode: Mode) -> Text {
  `{"low":` + low + `,"high":` + high + `,"mode":"` + mode.name + `"}`
}

test "an end with no point or exponent is safe with every reader" (drawn: Bounds) {
  bounds = each(Bounds(0, 5, :reject), widest(:clamp), drawn)
  expect_all_readers_give(spelled("{bounds.low}", "{bounds.high}", bounds.mode), bounds)
}

test "only a strict reader refuses an end of 5.0" {
  saved = spelled(each("0", "0.0"), "5.0", :reject)
  expect_lenient_readers_give(saved, Bounds(0, 5, :reject))
  expect_strict_readers_refuse(saved)
}

test "every reader refuses an end of 5.00, an exponent, or one that a float may have rounded" {
  expect_all_readers_refuse(spelled("0", each("5.00", "1e2", "9007199254740993.0"), each(Mode.all)))
}

test "an end has to be a whole number that fits in an Int" {
  (low, high) = each(
    ("0", "9223372036854775808"),
    ("-9223372036854775809", "0"),
    ("0", "18446744073709551621"),  // This would wrap to 5.
    ("0", "5.5"),
    ("0", "5.0000000000000000001"),  // As a float, this would be 5.
    ("0", `"5"`),
    ("null", "5"),
  )

  expect_all_readers_refuse(spelled(low, high, :clamp))
}

test "JSON that holds an empty range is refused" {
  expect_all_readers_refuse(
    each(
      `{"low":9,"high":5,"mode":"reject"}`,
      `{"mode":"wrap","high":5,"low":6}`,
      `{"low":9223372036854775807,"high":-9223372036854775808,"mode":"clamp"}`,
      `{"low":0,"high":5,"mode":"reject","low":9}`,
    )
  )
}

test "an unknown mode is refused" {
  expect_all_readers_refuse(
    `{"low":0,"high":5,"mode":` + each(`"saturate"`, `"Clamp"`, "0", "null") + "}"
  )
}

test "nothing that's missing gets a default" {
  expect_all_readers_refuse(
    each(`{"low":0,"high":5}`, `{"high":5,"mode":"clamp"}`, `{"low":0,"mode":"clamp"}`, `{}`)
  )
}

test "a member that appears twice is refused, even if the two agree" {
  again = each(`"low":0`, `"high":5`, `"mode":"reject"`)
  expect_all_readers_refuse(`{"low":0,"high":5,"mode":"reject",` + again + "}")
}

test "an unknown member is skipped, unless the reader is strict" {
  saved = `{"low":0,"high":5,"mode":"reject","step":1}`
  expect_lenient_readers_give(saved, Bounds(0, 5, :reject))
  expect_strict_readers_refuse(saved)
}

// Bytes that another type wrote.

// Each of these differs from bounds in one field.
data NoLow is Bytes { high: Int, mode: Mode }
data NoHigh is Bytes { low: Int, mode: Mode }
data NoMode is Bytes { low: Int, high: Int }
data ExtraField is Bytes { low: Int, high: Int, mode: Mode, step: Int }
data UnsignedEnd is Bytes { low: Int, high: u64, mode: Mode }
data FloatEnd is Bytes { low: Int, high: F64, mode: Mode }
data OtherMode is Bytes { low: Int, high: Int, mode: OtherModes }
type OtherModes = clamp | saturate | mode7631

fn read_as_bounds<T: Bytes<bytes.Anywhere>>(record: T) -> Bounds? {
  bytes.try_decode<Bounds>(bytes.encode(record))
}

test "bytes with a missing field are refused" {
  expect read_as_bounds(NoLow { high: 5, mode: :clamp }) is none
  expect read_as_bounds(NoHigh { low: 0, mode: :clamp }) is none
  expect read_as_bounds(NoMode { low: 0, high: 5 }) is none
}

test "bytes with an extra field are refused" {
  record = ExtraField { low: 0, high: 5, mode: :reject, step: each(0, 1) }
  expect read_as_bounds(record) is none
  expect bytes.try_decode<List<Bounds>>(bytes.encode(List.filled(2, record))) is none
}

test "bytes with an end that isn't an Int are refused" {
  low = least  // Whatever Int the high end was taken for, the range wouldn't be empty.
  expect read_as_bounds(UnsignedEnd { low, high: (1 << 63) - 1, mode: :clamp }) == widest(:clamp)
  expect read_as_bounds(UnsignedEnd { low, high: 1 << 63, mode: :clamp }) is none
  expect read_as_bounds(FloatEnd { low, high: 5.5, mode: :clamp }) is none
}

test "bytes with an unknown mode are refused" {
  expect read_as_bounds(OtherMode { low: 0, high: 5, mode: :clamp }) == Bounds(0, 5, :clamp)
  expect read_as_bounds(OtherMode { low: 0, high: 5, mode: :saturate }) is none
}

// Bytes hold only a short hash of a name, and this one's is the same as that of `reject`.
test "another type's bytes may read as bounds" {
  expect read_as_bounds(OtherMode { low: 0, high: 5, mode: :mode7631 }) == Bounds(0, 5, :reject)
}

// Bytes that were damaged.

// Changes the ends of a sample's range from 0 to 5. A small number is saved as one byte with that
// value, so those ends are the digits 0005, which appear nowhere else in either sample.
fn with_ends_changed(sample_hex: Str, low: u8, high: u8) -> List<u8> {
  expect sample_hex.count("0005") == 1
  from_hex(sample_hex.replace("0005", codec.hex([low, high])))
}

test "bytes that hold an empty range are refused" {
  expect bytes.try_decode<Account>(with_ends_changed(account_hex, 9, 5)) is none

  // A list is laid out as a table, which is read in another way.
  expect bytes.try_decode<Mixer>(with_ends_changed(mixer_hex, 9, 5)) is none
}

test "bytes with one bit flipped may read as other bounds" {
  expect bytes.try_decode<Account>(with_ends_changed(account_hex, 0, 7))?.limit
    == Bounds(0, 7, :reject)
}

test "damaged bytes give an error or a range that isn't empty" {
  saved = from_hex(mixer_hex)
  for at in 0..saved.size {
    expect bytes.try_decode<Mixer>(saved[..at]) is none

    var damaged = copy saved
    for byte in 0..256 {
      damaged[at] = u8(byte)
      loaded = bytes.try_decode<Mixer>(damaged) else continue

      // The compiler may take `low <= high` for granted of bounds, so this looks at a copy.
      for fields in json.decode<List<Unchecked>>(json.encode(loaded.ranges)) {
        expect fields.low <= fields.high
      }
    }
  }
}
