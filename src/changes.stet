// Adding an aircraft or dropping a connection, and what that does to the period.
import ./network { Dependency, Network }
import ./ratio { Ratio }
import ./solver

// A spare aircraft lets a flight take the one that arrived a repetition earlier.
pub type Action = add_aircraft | drop

pub data Change { action: Action, line: Size }

pub fn apply(network: Network, change: Change) -> Network {
  dependencies = match change.action {
    :add_aircraft => network.dependencies.map(d => {
      if d.line == change.line { Dependency { ..d, back: d.back + 1 } } else { d }
    })
    :drop => network.dependencies.filter(d => d.line != change.line)
  }

  Network { flights: network.flights, dependencies }
}

pub type Effect =
  | period(Ratio)
  | no_circuit_left
  | not_applicable  // An aircraft can't be added to a connection of crew or passengers.

// What the action would do at each of these connections, by itself. The network must be workable.
pub fn effects(network: Network, action: Action, connections: [Dependency]) -> List<Effect> {
  connections.map(connection => effect(network, action, connection))
}

fn effect(network: Network, action: Action, connection: Dependency) -> Effect {
  if not action.applies_to(connection) { return :not_applicable }

  changed = apply(network, Change { action, line: connection.line })
  :workable(solution) = solver.solve(changed) else panic("a change never closes a circle")
  if solution.critical is none { :no_circuit_left } else { :period(solution.timetable.ratio()) }
}

fn Action.applies_to(self, connection: Dependency) -> Bool {
  self == :drop or connection.kind == :aircraft
}
