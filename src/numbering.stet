// Players know days, orders, bands and outlets by their numbers, which start at 1.

// Maps each item along with its number.
pub fn numbered<T, R: Owned>(items: [T], convert: fn(Int, T) -> R) -> List<R> {
  List.filled_by(items.size, at => convert(at + 1, items[at]))
}
