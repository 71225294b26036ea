// Bounds that are saved read back as they were.
part of proved

// Bounds read back with the same ends and mode, from either format and by either reader of JSON.
pub fn saved_bounds_read_back(bounds: Bounds) -> (Bounds, Bounds?, Bounds?) {
  claim succeeds and result.0 == bounds and result.1 == bounds and result.2 == bounds

  text = json.encode(bounds)
  (
    json.decode<Bounds>(text),
    json.try_decode<Bounds>(text),
    bytes.try_decode<Bounds>(bytes.encode(bounds)),
  )
}

// So does a list of them, which bytes lay out in another way.
pub fn saved_lists_read_back(all: List<Bounds>) -> (List<Bounds>, List<Bounds>?) {
  claim succeeds and result.0 == all and result.1 == all

  (json.decode<List<Bounds>>(json.encode(all)), bytes.try_decode<List<Bounds>>(bytes.encode(all)))
}
