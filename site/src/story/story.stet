// The whole summer, in the order that it's lived.
import ../rules/scene { Scene }
import ./hunger

pub const scenes: List<Scene> = hunger.scenes
