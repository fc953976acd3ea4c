// What has been picked out, in the plot or in a table. Each holds an index in the analysis.
// A dot may have come from several lines of the file, and `line` is the one to show.
pub type Selection = nothing | dot(index: Size, line: Size) | block(Size) | cause(Size)

// Picking a thing again lets go of it.
pub fn Selection.toggle(edit self, picked: Selection) {
  self = if self == picked { :nothing } else { picked }
}
