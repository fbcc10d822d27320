import ./helpers { page_with }

test "of the pages with a usable copy, the one that was used last answers" {
  var cache = PageCache(3)
  for number in [4, 9, 6] { cache.insert(number, page_with(1, u32(number * 10))) }
  expect cache.find(1, (_, _) => true) == Hit { number: 6, id: 60 }
  expect cache.touch(4)
  expect cache.find(1, (_, _) => true) == Hit { number: 4, id: 40 }
  expect cache.find(1, (_, id) => id != 40) == Hit { number: 6, id: 60 }
  expect cache.find(2, (_, _) => true) is none
}

test "the page that was used longest ago makes way" {
  var cache = PageCache(2)
  cache.insert(1, Page())
  cache.insert(2, Page())
  expect cache.touch(1)
  cache.insert(3, Page())
  expect cache.touch(1) and not cache.touch(2) and cache.touch(3)
}

test "a page is searched from once, until the searches are forgotten or its place is taken" {
  var cache = PageCache(1)
  cache.insert(1, Page())
  expect cache.start_search(1) and not cache.start_search(1) and not cache.start_search(2)
  cache.forget_searches()
  expect cache.start_search(1)
  cache.insert(2, Page())
  expect cache.start_search(2)
}

test "a page's entries are found in every bucket, until its place is taken" {
  var cache = PageCache(max_pages)
  for number in 0..max_pages + 2 {
    var full = Page()
    for row in 0..bucket_count { expect full.add(u64((row << 32) + number), u32(row + 1)) }
    cache.insert(number, full)
  }

  for number in 0..max_pages + 2 {
    for row in 0..bucket_count {
      found = cache.find(u64((row << 32) + number), (_, _) => true)
      expect found == if number < 2 { none } else { Hit { number, id: u32(row + 1) } }
    }
  }
}
