import ../core/geometry { Segment }
import ../core/piece { Piece }

// Makes a piece of each segment, whose id is its place in the list. They have to point right.
pub fn pieces_of(segments: [Segment]) -> List<Piece> {
  List.filled_by(segments.size, id => Piece { segment: segments[id], id: u32(id) })
}
