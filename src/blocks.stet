// The block of clay that a slanting stamp cuts, in three dimensions. Neighbors in a ring can tuck
// in, with the tip of one above the tail of the next, until their blocks touch.
import vectors { Vec3, vec2, vec3 }
import ./faces { Face }
import ./footprints { Slant }
import ./walls

// x runs out through the stamp's middle, y across it, and z up the pot's axis.
type Vector = Vec3<F64>

// `axes` are of unit length and at right angles. `reach` is half its size along each.
pub type Block { center: Vector, axes: [Vector; 3], reach: [F64; 3] }

// It lies between two distances outward from the face's center.
pub fn Block.new(face: Face, slant: Slant, from: F64, to: F64) -> Block {
  (across, up) = (vec3(0.0, 1.0, 0.0), in_space(face.up()))
  outward = in_space(face.outward())
  Block {
    center: in_space(face.center.point()) + outward.scale((from + to) / 2.0),
    axes: [
      across.scale(slant.cos()) - up.scale(slant.sin()),
      across.scale(slant.sin()) + up.scale(slant.cos()),
      outward,
    ],
    reach: [F64(slant.thickness) / 2.0, F64(slant.length) / 2.0, (to - from).abs() / 2.0],
  }
}

fn in_space(point: walls.Point) -> Vector { vec3(point.x, 0.0, point.y) }

// Returns the least angle around the pot at which a neighbor is clear of it, to a millionth of
// `enough`, at which it's known to be.
pub fn Block.angle_taken(self, enough: F64) -> F64 {
  var meeting = 0.0, clear = enough
  for _ in 0..20 {
    angle = (meeting + clear) / 2.0
    if @is_apart_from(@turned(angle)) { clear = angle } else { meeting = angle }
  }

  clear
}

fn Block.turned(self, angle: F64) -> Block {
  turn = vec2(angle.cos(), angle.sin())
  var block = Block { ..self, center: Vec3.of(@center.xy().rotate(turn), @center.z) }
  for edit axis in block.axes { axis = Vec3.of(axis.xy().rotate(turn), axis.z) }

  block
}

// If any plane parts two blocks, then one does that lies along a face, or along an edge of each.
fn Block.is_apart_from(self, other: Block) -> Bool {
  @axes.any(mine => @is_parted(other, mine)) or other.axes.any(theirs => {
    @is_parted(other, theirs) or @axes.any(mine => @is_parted(other, mine.cross(theirs)))
  })
}

fn Block.is_parted(self, other: Block, direction: Vector) -> Bool {
  (other.center - @center).dot(direction).abs() > @reach_in(direction) + other.reach_in(direction)
}

fn Block.reach_in(self, direction: Vector) -> F64 {
  var total = 0.0
  for i, axis in @axes { total += @reach[i] * axis.dot(direction).abs() }

  total
}
