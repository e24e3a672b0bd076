// The class that's on the screen, and what follows from it.
import ./invented { invent_class }
import ./steps { steps_of }

// This seed's class has a split vote, a tie and some agreement, so the first show has them all.
var invented_class = invent_class(12)

pub live children = @invented_class.by_name()
pub live histories = @children.map(child => child.history)
pub live steps = steps_of(@histories)
