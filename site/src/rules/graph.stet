// A directed graph, stored as a sparse matrix is: all of the targets, and where each node's begin.

pub type Edges { sources: List<Size>, targets: List<Size> }

pub fn Edges.new() -> Edges { Edges { sources: [], targets: [] } }

pub fn Edges.add(edit self, source: Size, target: Size) {
  @sources.push(source)
  @targets.push(target)
}

pub type Graph { pub readonly size: Size, starts: List<Size>, targets: List<Size> }

pub fn Graph.new(size: Size, edges: Edges) -> Graph {
  var starts = List.filled(size + 1, Size(0))
  for source in edges.sources { starts[source] += 1 }
  for node in 0..size { starts[node + 1] += starts[node] }

  // Each node's range is filled from its end, which leaves `starts` at its beginning.
  var targets = List.filled(edges.targets.size, Size(0))
  for i, source in reverse edges.sources {
    starts[source] -= 1
    targets[starts[source]] = edges.targets[i]
  }

  Graph { size, starts, targets }
}

pub fn Graph.neighbors(self, node: Int) -> [Size] { @targets[@starts[node]..@starts[node + 1]] }

pub fn Graph.edge_count(self) -> Size { @targets.size }
