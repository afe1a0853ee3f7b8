// One pointer's drag over a chart, from its press to its release.
must not panic

import ./frame { Point }
import ./grips { Grip }
import ./season { Season }
import ./sketch { Pen }

pub type Tool = grip(Grip) | pen(Pen)

pub fn Tool.exists_in(self, season: Season) -> Bool {
  if self is :grip(grip) { grip.exists_in(season) } else { true }
}

// `origin` is the season as it was at the press, and `draft` is what the drag has made of it.
pub type Drag {
  tool: Tool,
  pub readonly pointer: Int,
  pub readonly origin: Season,
  pub readonly draft: Season,
  path: List<Point> = [],
}
  claim @tool.exists_in(@origin)

pub fn Drag.new(tool: Tool, pointer: Int, take origin: Season) -> Drag {
  proved require tool.exists_in(origin)

  Drag { tool, pointer, origin, draft: origin }
}

pub fn Drag.grip(self) -> Grip? {
  if @tool is :grip(grip) { grip } else { none }
}

// Each move starts again from the origin, so going back restores whatever has been pushed aside.
pub fn Drag.move_to(edit self, point: Point) {
  @path.push(point)
  start = @path[0]
  @draft = match @tool {
    :grip(grip) => grips.nudged(@origin, grip, grip.notches(point.x - start.x, point.y - start.y))
    :pen(pen) => Season { ..@origin, market: sketch.drawn(@origin.market, pen, @path) }
  }
}
