// The firm's map. The server saves it, and the page draws it.
import json { Json }

// The map is a sketch on a sheet of this size, with north at the top.
pub const width = 1000
pub const height = 700

pub data Point { x: Int, y: Int } where 0 <= x <= width and 0 <= y <= height

// A form shows the message that follows each `where`.
pub type Name = Text
  where not it.is_blank() and it.char_count() <= 40, "Enter a name of up to 40 characters."

pub type Landmark = Text where it.char_count() <= 120, "Keep the landmark to 120 characters."

pub data JunctionDetails { name: Name, landmark: Landmark }
pub data Junction { details: JunctionDetails, place: Point }

// Everyone who is signed in may see all of the map, so its rows are sent as they're saved.
pub Junction is Json

pub data RoadMap { junctions: Map<Text, Junction> = Map() }  // by id
