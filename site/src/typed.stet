// Draws a name or anything else that a viewer has typed, so that it can't reorder what's beside it.
import ../../share/direction

pub view Typed(text: Str) { <bdi>{direction.plain(text)}</bdi> }
