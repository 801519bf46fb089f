import ./cycle { Duty }
import ./plain_cover { Asked, Depot }
import ./roster_file
import ./sample_rosters { roster_text }

type CycleDays = Int where 1 <= it <= 7
type CrewCount = Int where 1 <= it <= 4

fn Depot.expect_best(self, kept: [Int]) {
  expected = @staggered(kept)
  expect best(roster_file.parse(@file()), Set.of(kept.map(at => "C{at}")))
    == Staggered { roster: roster_file.parse(expected.file()), shortfall: expected.shortfall() }
}

test "the offsets are those that a plain model finds by trying them all" (
  duties: [Duty; 7],
  size: CycleDays,
  offsets: [Int; 4],
  crews: CrewCount,
  is_kept: [Bool; 3],
  start: u16,
  asked: [Asked; 3],
) {
  set_time_limit(120s)

  depot = Depot { days: duties[..size], start, offsets: offsets[..crews], asked }
  if not depot.file().contains("need") {
    expect best(roster_file.parse(depot.file()), Set()) fails :no_needs
    return
  }

  depot.expect_best(List.filled_by(3, at => at).filter(at => is_kept[at]))
}

test "many crews on a short cycle get the model's offsets too" (
  duties: [Duty; 2],
  offsets: [i8; 7],
  needs: [plain_cover.SmallNeed; 3],
) {
  set_time_limit(120s)

  asked = [Asked.daily(needs[0]), Asked.daily(needs[1]), Asked.daily(needs[2])]
  Depot { days: duties, start: 0, offsets: offsets.map(offset => Int(offset)), asked }.expect_best(
    []
  )
}

// Returns a roster whose crews, from C0 on, all have offset 0.
fn crowd(pattern: Str, crews: Size, needs: Str = "need E 1") -> Roster {
  roster_file.parse(roster_text(pattern, List.filled(crews, 0)) + needs)
}

test "a cycle may have 100 days but no more, whoever is kept" {
  expect best(crowd("50E 50R", crews: 2), Set()).roster.crews[1].offset == 50
  expect best(crowd("101E", crews: 1), Set.of(["C0"])) fails :long_cycle
}

test "only the crews that may move count toward the limit on choices" {
  expect best(crowd("E R", crews: 33), Set()).shortfall == 0
  expect best(crowd("E R", crews: 34), Set()) fails :too_many_choices(34)
  expect best(crowd("E R", crews: 34), Set.of(["C9"])).shortfall == 0
  expect best(crowd("E R", crews: 64), Set()) fails :too_many_choices(64)
}

test "a one-day cycle may have any number of crews" {
  roster = crowd("E", crews: 500, needs: "need E 999 Mon-Sat\nneed N 999")
  expect best(roster, Set()) == Staggered { roster, shortfall: 6 * 499 + 7 * 999 }
}
