import ./exact { Point }
import ./line { Line }

pub fn line_through(points: [(Int, Int)]) -> Line { Line(points.map(((x, y)) => Point { x, y })) }
