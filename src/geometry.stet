// Plane geometry in whole centimetres. Nothing here rounds.
import json { Json }

// 100,000 km, which is more than any map projection needs.
const max_coordinate = 10_000_000_000

pub type Coordinate = Int where -max_coordinate <= it <= max_coordinate
pub data Point is Json { x: Coordinate, y: Coordinate }
