import /helpers { slow_clock_bucket }

// At 3 a second, 2 units take a little under 7 ticks, and 6 are more than the burst.
test "a wait is exact, at every reading around it" {
  var bucket = slow_clock_bucket(rate: 3, burst: 5)
  expect bucket.request(5, 5, 100) == :granted(5) and bucket.request(2, 9, 100) == :wait_until(107)

  (least, again) = (each(u32(2), 6), u64(each(99..110)))
  expect waiting_guest_is_told_the_exact_reading(edit bucket, least, most: 9, now: 101, again)
}

// The bucket holds 3.6 units at 102, and even after a grant of 3 it's full again by 117.
test "giving back is like being granted only what was used, however long the work took" {
  var bucket = slow_clock_bucket(rate: 3, burst: 5)
  expect bucket.request(2, 2, 100) == :granted(2)

  request = Request { least: 2, most: 9, reading: 102 }
  (used, stopped) = (u32(each(0..=3)), u64(each(102..120)))
  expect interrupted_guest_pays_exactly_what_it_used(bucket, request, used, stopped) == true
  expect interrupted_guest_pays_exactly_what_it_used(bucket, request, used: 4, stopped: 102) is none
}
