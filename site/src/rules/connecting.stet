// The thin cable that would bring power to a post by the shortest way.
import ./gardens { Post, Walkway, shortest_route, walkways_along }
import ./plan { Outcome, Plan }

// `meters` counts just the new cable. `outcome` is what would come of laying it.
pub data Connection { meters: Int, outcome: Outcome }

// There's none if the post has power already, or if no way leads to it.
pub fn connection_to(open: [Walkway], laid: Plan, goal: Post) -> Connection? {
  if laid.wires.is_powered(goal) { return none }
  way = try way_from_power(open, laid, goal)
  gaps = way.filter(walkway => laid.wires.index_of(walkway) is none)
  Connection { meters: length_of(gaps), outcome: laid.after(:reel(:thin), gaps) }
}

// Of posts that are equally near, this starts from the first on the map.
fn way_from_power(open: [Walkway], laid: Plan, goal: Post) -> List<Walkway>? {
  powered = Post.all.filter(post => laid.wires.is_powered(post))
  ways = powered.filter_map(start => walkways_along(try shortest_route(open, start, goal)))
  ways.min_by(way => length_of(way))
}

fn length_of(way: [Walkway]) -> Int { way.sum(walkway => Int(walkway.meters)) }
