// The whole summer, in the order that it's lived.
import ../rules/scene { Scene }
import ./departure
import ./flying
import ./hunger

pub const scenes: List<Scene> = hunger.scenes + flying.scenes + departure.scenes
