// Searches a sorted list without a pass through it.

// The items whose keys are from `first` to `last`, in a list that's in order of those keys.
pub inline fn between<T>(items: [T], first: Int, last: Int, key_of: fn(T) -> Int) -> [T] {
  rest = items[items.partition_point(item => key_of(item) < first)..]
  rest[..rest.partition_point(item => key_of(item) <= last)]
}
