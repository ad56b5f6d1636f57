// A number for each of some stops. It's several times quicker than a Map, and unlike a List, it
// costs little to make for a search that only visits a few.

import ./numbering { StopNumber }

const page_size = 256

pub type Marks { pages: List<List<Size?>> }

pub fn Marks.new(stop_count: Size) -> Marks {
  Marks { pages: List.filled_by(stop_count.ceil_div(page_size), _ => List<Size?>()) }
}

pub fn Marks.get(self, stop: StopNumber) -> Size? {
  try (try @pages.get(Int(stop) / page_size)).get(Int(stop) % page_size)
}

pub fn Marks.set(edit self, stop: StopNumber, mark: Size) {
  edit page = @pages.get(Int(stop) / page_size) else panic("there's a page for every stop")
  if page.size < page_size { page.grow_to(page_size, none) }
  page[Int(stop) % page_size] = mark
}
