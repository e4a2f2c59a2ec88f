import ./rules/ladder { Level }

fn missed(ladder: Ladder, rung: Int) -> Finding {
  finding_on(ladder, [Trial { level: Level { ladder, rung }, is_right: false }])
}

expect finding(missed(:both, 1)) == "under 0.14s with 6%"
expect finding(missed(:delay, 5)) == "under 1s"
expect doubt(missed(:both, 1)) == "Could be 0s with 0% to 1.4s with 60%"
