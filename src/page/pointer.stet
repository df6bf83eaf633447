// The thin line from the nearest point of a box to its target, which is what the box names. Lengths
// are in the plan's own units, and `size` is that of the letters that the line goes with.
import ../geometry { Area, Point }

// Small areas that together cover the line.
pub fn areas(box: Area, target: Point, size: Int) -> List<Area> {
  from = box.nearest_to(target)
  (dx, dy) = (target.x - from.x, target.y - from.y)
  count = min(dx.abs(), dy.abs()) * 2 / size + 1
  ends = List.filled_by(count + 1, index => Point {
    x: from.x + dx * index / count,
    y: from.y + dy * index / count,
  })

  List.filled_by(count, index => Area.between(ends[index], ends[index + 1]).grown(size / 8))
}

pub fn crosses(box: Area, target: Point, size: Int, obstacles: [Area]) -> Bool {
  whole = Area.between(box.nearest_to(target), target).grown(size / 8)
  line = areas(box, target, size)
  obstacles.any(area => area.overlaps(whole) and line.any(part => part.overlaps(area)))
}
