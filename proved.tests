// These show that real runs meet the laws' `require` lines, and reach their bounds.

fn limits_of(calls_per_second: u32, burst: u32) -> Limits { Limits { calls_per_second, burst } }

// A full bucket at reading 100, on a clock that ticks ten times a second.
fn bucket_of(calls_per_second: u32, burst: u32) -> Bucket {
  Bucket.new(limits_of(calls_per_second, burst), 10, 100) else panic("the clock ticks")
}

fn calls(count: Size, now: u64) -> List<Event> { List.filled(count, Event.call(now)) }

test "a noisy guest gets its first burst, and what each rate earned in its turn" {
  var bucket = bucket_of(1, 3), events = calls(9, 100)
  events.push(:change(limits_of(10, 50), 120))
  events.push(:change(limits_of(1000, 50), 119))
  events.append(calls(99, 125))
  expect count_served_across_changes(edit bucket, 100, events) == 3 + 2 + 5
}

test "switching the cap off and on earns a guest nothing" {
  var bucket = bucket_of(1, 3), events = calls(9, 100)
  for now in u64(101)..=109 {
    events.push(:change(limits_of(1, 0), now))
    events.push(:change(limits_of(1, 50), now))
    events.append(calls(9, now))
  }

  expect count_served_up_to_rate(edit bucket, 100, 109, 1, events) == 3
}
