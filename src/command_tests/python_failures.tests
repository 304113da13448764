// Runs the command while Python fails or gives a wrong answer.
import sim
import server/scenarios { run_command }
import ./helpers { internal_error, with_tool }
import ../scale { Rounding }
import ../search { Proposal, Search }

test "if Python doesn't answer, nothing is printed and the exit code is 3" with scenarios {
  with_tool(() => {
    Rounding.count_units.answer_next(:malformed)
    expect run_command("rents.csv -p 1") == internal_error("Python didn't answer")

    Search.propose.answer_next(:malformed)
    expect run_command("rents.csv -p 1") == internal_error("Python didn't answer")
  })
}

test "if the search breaks a rule, nothing is printed and the exit code is 3" with scenarios {
  moved = Proposal { boundaries: [1000], styles: [:balanced, :tightest, :roundest], fit: 848 }
  with_tool(() => {
    for format in ["", "--csv"] {
      Search.propose.answer_next(:ok([moved]))
      expect run_command("rents.csv -p 1 -b 2 -r 999 {format}")
        == internal_error("the search broke a rule, so nothing is offered")
    }
  })
}

test "if the rounding is wrong, nothing is printed and the exit code is 3" with scenarios {
  with_tool(() => {
    Rounding.count_units.answer_next(:ok([0, 420, 999, 1130, 1480]))
    expect run_command("rents.csv -p 1")
      == internal_error("the rounding was wrong, so nothing is offered")
  })
}

data CrashingSearch {}

CrashingSearch is Search {
  fn propose(
    self,
    _figures: [Int],
    _band_count: Int,
    _required: [Int],
    _min_regions: Int,
    _max_regions: Int,
  ) -> Search.propose {
    panic("Python's process ended")
  }
}

test "if Python crashes, nothing is printed and the exit code is 3" with scenarios {
  sim.allow_panics(1)
  with Search = CrashingSearch {} {
    with_tool(() => {
      expect run_command("rents.csv -p 1")
        == internal_error("the run broke down, so nothing is offered")
    })
  }
}
