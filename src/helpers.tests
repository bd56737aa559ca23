// Helpers that several modules' tests share.
import ./geometry { Polygon }

// Whether an outline can be cut out in one piece: no edge is a dot, and none crosses another.
pub fn is_simple(polygon: Polygon) -> Bool {
  edges = polygon.edges()
  edges.all(
    edge => (edge.to - edge.from).length() > 0.01 and not edges.any(other => edge.crosses(other))
  )
}
