// Makes a long output a page at a time, on every core, so that it's never all in memory.
import parallel

pub trait Paged {
  page_count(self) -> Size

  // Adds a page's bytes to an empty list.
  pure fill(self, page: Size, edit out: List<u8>)
}

// Enough to keep a few cores busy.
const at_once = 4

fn fill_from<T: Paged>(document: T, first: Size, edit pages: List<List<u8>>) {
  pages.truncate(max(document.page_count() - first, 0))
  pages.parallel_each((offset, edit page) => {
    page.clear()
    document.fill(first + offset, edit page)
  })
}

// Passes the pages to `add` in order, while other cores fill the next ones.
pub fn write<T: Paged, E>(document: T, add: nonblocking fn([u8]) fails E) {
  // A short document isn't worth starting threads for.
  if document.page_count() <= at_once {
    for number in 0..document.page_count() {
      var page = List<u8>()
      document.fill(number, edit page)
      add(page)
    }

    return
  }

  var ready = List.filled(at_once, List<u8>()), next = List.filled(at_once, List<u8>()), first = 0
  fill_from(document, first, edit ready)
  while not ready.is_empty() {
    first += at_once
    _ = parallel.both_complete(
      () => {
        for page in ready { add(page) }
      },
      () => fill_from(document, first, edit next),
    )
    swap(edit ready, edit next)
  }
}

// The same for an `add` that may wait, which nothing can run beside.
pub fn write_in_turn<T: Paged, E>(document: T, add: fn([u8]) fails E) {
  var pages = List.filled(at_once, List<u8>())
  for first in 0..document.page_count() by at_once {
    fill_from(document, first, edit pages)
    for page in pages { add(page) }
  }
}
