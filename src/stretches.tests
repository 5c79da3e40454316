import ./samples { published_leaps }
import ./timeline { ticks_per_second }

// These tests count in tenths of a second, from 1970 on an atomic clock.
fn tenths(start: Int, end: Int) -> Stretch {
  Stretch { start: start * ticks_per_second / 10, end: end * ticks_per_second / 10 }
}

// The antenna needs 2 seconds between contacts.
fn longest_of(request: Stretch, rivals: [Stretch]) -> Stretch? {
  asked = Contact {
    station: 0,
    antenna: 0,
    turnaround: 2 * ticks_per_second,
    satellite: "A",
    start: request.start,
    end: request.end,
    origin: contacts.Origin { file: 0, line: 2 },
  }

  longest(asked, rivals, :atomic_since(0), published_leaps())
}

test "an edge that a rival sets moves inward to a whole second, and a requested one stays" {
  expect longest_of(tenths(105, 905), [tenths(0, 201)]) == tenths(230, 905)
  expect longest_of(tenths(105, 905), [tenths(809, 1000)]) == tenths(105, 780)
  expect longest_of(tenths(105, 905), [tenths(0, 200), tenths(800, 1000)]) == tenths(220, 780)
}

test "a rival outside the request trims it by its turnaround alone" {
  expect longest_of(tenths(100, 900), [tenths(0, 90), tenths(910, 920)]) == tenths(110, 890)
}

test "the longest stretch wins, wherever it is, and the earliest if they tie" {
  rivals = [tenths(300, 310), tenths(600, 610)]
  expect longest_of(tenths(0, 900), rivals) == tenths(0, 280)
  expect longest_of(tenths(100, 800), rivals) == tenths(330, 580)
  expect longest_of(tenths(100, 881), rivals) == tenths(630, 881)
  expect longest_of(tenths(100, 880), rivals) == tenths(330, 580)
  expect longest_of(tenths(30, 880), rivals) == tenths(30, 280)
}

test "stretches are compared after their edges have moved" {
  // The first has 20.9 s that are free, but only 20 s that it can use.
  expect longest_of(tenths(100, 601), [tenths(329, 380)]) == tenths(400, 601)
}

test "there's no stretch if no time is free, or none is once the edges have moved" {
  expect longest_of(tenths(100, 900), [tenths(120, 880)]) is none
  expect longest_of(tenths(100, 900), [tenths(0, 400), tenths(440, 1000)]) is none
  expect longest_of(tenths(100, 900), [tenths(0, 401), tenths(459, 1000)]) is none
  expect longest_of(tenths(101, 900), [tenths(129, 1000)]) is none
  expect longest_of(tenths(109, 900), [tenths(130, 1000)]) == tenths(109, 110)
}
