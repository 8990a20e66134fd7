// Works out all that a planner asked for, before it's put into words.
import ./network { Dependency, Network, max_added, max_total }
import ./solver { Solution }
import ./timetable { Timetable }

pub type ChosenPeriod = Int where 1 <= it <= max_total

pub data Request { period: ChosenPeriod? = none }

pub type Answer =
  | impossible(List<Dependency>)  // These wait on each other within one repetition.
  | workable(Plan)

pub data Plan {
  request: Request,
  exact: Solution,
  timetable: Timetable?,  // The one to print. There's none if the chosen period is too short.
}

pub fn answer(network: Network, request: Request) -> Answer {
  proved require network.is_valid(max_added)

  match solver.solve(network) {
    :impossible(circle) => :impossible(circle)
    :workable(exact) => :workable(plan(network, exact, request))
  }
}

fn plan(network: Network, take exact: Solution, request: Request) -> Plan {
  period = request.period else return Plan { request, exact, timetable: exact.timetable }
  Plan { request, exact, timetable: solver.timetable_at(network, period) }
}

// The network works, but not as the planner asked.
pub fn Plan.falls_short(self) -> Bool { @timetable is none }
