import ./samples { published_leaps, sample_network }
import ./timeline { ticks_per_second }

// Each row is at Goldstone, with its times in seconds after 1,900,000,000 TAI. North needs 120 s.
fn plan_of(rows: [Str], shortest_seconds: Int = 60) -> Plan {
  leaps = published_leaps()
  definitions = sample_network()
  var text = "station,satellite,antenna,start,end,priority\n"
  for row in rows {
    [satellite, antenna, start, end, priority] = row.split(',').list() else panic("a bad row")
    text.add("Goldstone,{satellite},{antenna},190000{start},190000{end},{priority}\n")
  }

  all = contacts.parse(text, definitions, leaps, :planning, 0)
  Plan.of(all, shortest_seconds * ticks_per_second, definitions, leaps)
}

// What became of each contact, in the order of placing, and which contacts were in its way.
fn Plan.outcomes(self) -> List<Text> {
  scale = sample_network().stations.get("Goldstone") else panic("it's in the sample")
  leaps = published_leaps()
  rivals = @rivals()
  List.filled_by(@placements.size, turn => {
    placement = @placements[turn]
    outcome = match placement.decision {
      :kept => "kept"
      :trimmed(time) => "{scale.write(time.start, leaps)[6..]}-{scale.write(time.end, leaps)[6..]}"
      :dropped => "dropped"
    }

    names = rivals[turn].map(rival => " {@placements[rival].asked.satellite}")
    "{placement.asked.satellite} {outcome}{names.join("")}"
  })
}

test "a plan of no contacts keeps them all" {
  expect plan_of([]).placements.is_empty()
  expect plan_of([]).keeps_all()
}

test "contacts are placed by priority, then by start, then in input order" {
  plan = plan_of([
    "A,North,1000,1100,",
    "B,North,3000,3100,99",
    "C,South,2000,2100,99",
    "D,North,2000,2100,99",
    "E,North,5000,5100,10",
    "F,North,6000,6100,9",
  ])

  expect plan.outcomes() == ["F kept", "E kept", "C kept", "D kept", "B kept", "A kept"]
  expect plan.placements.map(placement => placement.position) == [5, 4, 2, 3, 1, 0]
  expect plan.keeps_all()
}

test "a contact with no conflict is kept however short, even at exactly the turnaround" {
  plan = plan_of(["A,North,1000,1100.5,1", "B,North,1220.5,1221,2", "C,North,0879.5,0880,2"])
  expect plan.outcomes() == ["A kept", "C kept", "B kept"]
}

test "a requested edge stays where a turnaround ends exactly, and moves where it ends later" {
  (end, outcome) = each(("1100.5", "C 1220.5-1880 B"), ("1100.500000001", "C 1221-1880 A B"))
  plan = plan_of(["A,North,1000,{end},1", "B,North,2000,2100,1", "C,North,1220.5,2050,2"])
  expect plan.outcomes()[2] == outcome
  expect not plan.keeps_all()
}

test "a stretch of just the shortest length is enough, and one of no length never is" {
  rows = ["A,North,1000,1100,1", "B,North,1000,1280,2"]
  expect plan_of(rows, 60).outcomes()[1] == "B 1220-1280 A"
  expect plan_of(rows, 61).outcomes()[1] == "B dropped A"
  expect plan_of(["A,North,1000,1100,1", "B,North,1000,1220,2"], 0).outcomes()[1] == "B dropped A"
}

test "dropped contacts and trimmed-off time block nobody" {
  plan = plan_of([
    "A,North,2000,2100,1",
    "B,North,1000,3000,2",
    "C,North,2050,2250,3",
    "D,North,2220,2900,4",
  ])

  expect plan.outcomes() == ["A kept", "B 1000-1880 A", "C dropped A", "D kept"]
}

test "rivals are in order of their planned times, whenever they were placed" {
  plan = plan_of([
    "A,North,3000,3100,1",
    "B,North,2900,4000,2",
    "C,North,1000,1100,3",
    "D,South,1000,5000,3",
    "E,North,1000,5000,4",
  ])

  expect plan.outcomes() == ["A kept", "B 3220-4000 A", "C kept", "D kept", "E 1220-2880 C A B"]
}

test "locked contacts are placed ahead of priority 1, and kept however short" {
  plan = plan_of(["A,North,1000,2000,1", "B,North,3000,3100,locked", "C,North,1500.5,1501,locked"])
  expect plan.outcomes() == ["C kept", "B kept", "A 1000-1380 C"]
}

// The positions of the locked contacts that prevent a plan.
fn refused_pairs(rows: [Str]) -> List<(Int, Int)> {
  _ = plan_of(rows) catch Unplannable(unplannable) {
    return unplannable.conflicts.map(conflict => (conflict.earlier, conflict.later))
  }

  []
}

test "locked contacts need just their turnaround, and only at the same antenna" {
  first = "A,North,1000,1100.5,locked"
  expect plan_of([first, "B,North,1220.5,1300,locked", "A,South,1000,1100,locked"]).keeps_all()
  expect refused_pairs([first, "B,North,1220.499999999,1300,locked"]) == [(0, 1)]
  expect refused_pairs([first, first, first]) == [(0, 1), (0, 2)]
}

test "every locked contact that conflicts with another is named" {
  rows: List<Str> = [
    "CHAINED,North,3400,3600,locked",
    "LONG,North,1000,3000,locked",
    "INSIDE,North,1100,1200,locked",
    "URGENT,North,1000,4000,1",
    "ACROSS,North,2900,3500,locked",
    "CLEAR,North,3720,3800,locked",
  ]

  expect refused_pairs(rows) == [(1, 2), (1, 4), (4, 0)]
}
