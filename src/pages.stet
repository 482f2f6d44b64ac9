// Makes a long output a page at a time, on every core, so that it's never all in memory.

// Enough to keep a few cores busy.
const at_once = 8

// `fill` adds a page's bytes to an empty list. They're passed to `add` in order.
pub inline fn write<E>(count: Size, fill: pure fn(Size, edit List<u8>), add: fn([u8]) fails E) {
  var pages = List.filled(at_once, List<u8>())
  for first in 0..count by at_once {
    pages.truncate(count - first)
    pages.parallel_each((offset, edit page) => {
      page.clear()
      fill(first + offset, edit page)
    })

    for page in pages { add(page) }
  }
}
