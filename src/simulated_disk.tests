test "the head travels in both directions, and seeks between neighborhoods" {
  expect Travel.over([], 4) == Travel { pages: 0, distance: 0, seeks: 0 }
  expect Travel.over([9], 4) == Travel { pages: 1, distance: 0, seeks: 0 }
  expect Travel.over([4, 5, 6, 7], 4) == Travel { pages: 4, distance: 3, seeks: 0 }
  expect Travel.over([1, 0, 20, 2], 4) == Travel { pages: 4, distance: 39, seeks: 2 }
}
