// Tarjan's strongly connected components, with a stack of its own in place of recursion.
import ./graph { Graph }

// They're numbered so that no edge leads to a later component.
pub data Components { count: Size, of_node: List<Int> }

const unset = -1

type Visit { node: Size, tried: Size = 0 }

type Walk {
  found: Components,
  arrivals: List<Int>,  // When each node was first reached.
  earliest: List<Int>,  // The earliest arrival that each node is known to lead back to.
  clock: Int = 0,
  path: List<Visit> = [],
  waiting: List<Size> = [],  // The nodes that have been reached, and have no component yet.
}

pub fn strong_components(graph: Graph) -> Components {
  blank = List.filled(graph.size, unset)
  var walk = Walk {
    found: Components { count: 0, of_node: blank },
    arrivals: blank,
    earliest: blank,
  }

  for root in 0..graph.size {
    if walk.arrivals[root] == unset { walk.enter(root) }
    while not walk.path.is_empty() { walk.step(graph) }
  }

  take walk.found
}

fn Walk.enter(edit self, node: Size) {
  @arrivals[node] = @clock
  @earliest[node] = @clock
  @clock += 1
  @path.push(Visit { node })
  @waiting.push(node)
}

fn Walk.step(edit self, graph: Graph) {
  top = @path.size - 1
  Visit { node, tried } = @path[top]
  next = graph.neighbors(node).get(tried) else return @leave(node)
  @path[top].tried += 1
  if @arrivals[next] == unset {
    @enter(next)
  } else if @found.of_node[next] == unset {
    @earliest[node] = min(@earliest[node], @arrivals[next])
  }
}

fn Walk.leave(edit self, node: Size) {
  @path.pop()
  if @path.last() is some(parent) {
    @earliest[parent.node] = min(@earliest[parent.node], @earliest[node])
  }

  if @earliest[node] < @arrivals[node] { return }
  while @waiting.pop() is some(member) {
    @found.of_node[member] = @found.count
    if member == node { break }
  }

  @found.count += 1
}
