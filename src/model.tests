// A slow model, written from the words of SPEC.md. It calls none of the program's code.
import ./network { Dependency, Network }

// Every circuit that visits no flight twice, once from each of its steps.
pub fn all_circuits(network: Network) -> List<List<Dependency>> {
  var found = List<List<Dependency>>(), chains = List<List<Dependency>>()
  for first in network.dependencies { chains.push([first]) }
  while chains.pop() is some(chain) {
    end = chain[chain.size - 1].to
    if end == chain[0].from {
      found.push(chain)
    } else if not chain.any(step => step.from == end) {
      for next in network.dependencies.filter(d => d.from == end) { chains.push(chain + [next]) }
    }
  }

  found
}
