// One night's puzzle, and how an attempt at it is scored.
import json { Json }
import ./evening { Market }
import ./gardens { Post, Walkway, walkways }
import ./network { Cable }
import ./plan { Plan, Reels, can_be_laid_again }

pub table Day | label: Str {
  monday      | "Mon"
  tuesday     | "Tue"
  wednesday   | "Wed"
  thursday    | "Thu"
  friday      | "Fri"
  saturday    | "Sat"
  sunday      | "Sun"
}

Day is Json

pub fn Day.next(self) -> Day? { Day.all.get(Int(self) + 1) }

pub type Obstacle = tide | audience

pub data Closure { obstacle: Obstacle, walkways: List<Walkway> }

pub data Night {
  title: Text,
  story: Text,
  generator: Post,
  reels: Reels,
  market: Market,
  closure: Closure? = none,
  // The fundi is the market's old electrician, whose plan sells every meal with the least cable.
  fundi_cables: List<Cable>,
}

pub fn Night.is_open(self, walkway: Walkway) -> Bool {
  claim result == every closed in (@closure?.walkways else []) { closed != walkway }

  not (@closure is some(closure) and closure.walkways.has(walkway))
}

pub fn Night.open_walkways(self) -> List<Walkway> {
  claim every walkway: Walkway {
    result.has(walkway) == (walkways.has(walkway) and @is_open(walkway))
  }

  walkways.filter(walkway => @is_open(walkway))
}

pub fn Night.open_posts(self) -> List<Post> {
  open = @open_walkways()
  Post.all.filter(post => open.any(walkway => walkway.other_end(post) is not none))
}

pub fn Night.fundi_meters(self) -> Int { @fundi_cables.sum(cable => Int(cable.walkway.meters)) }

// Lays the cables by the usual rules, and leaves out any that those refuse.
pub fn Night.plan_with(self, cables: [Cable]) -> Plan {
  claim result.reels == @reels and result.wires.generator == @generator
  claim every cable in result.wires.cables { cables.has(cable) and @is_open(cable.walkway) }

  // Nobody loses work: any plan that could have been made tonight comes back whole.
  spec is_whole_plan = (every cable in cables { @is_open(cable.walkway) })
    and any saved: Plan { saved.reels == @reels and saved.wires.cables == cables }
  claim if is_whole_plan { result.wires.cables == cables }

  var laid = Plan(@generator, @reels)
  for at, cable in cables {
    invariant every kept in laid.wires.cables { cables.has(kept) and @is_open(kept.walkway) }

    // No cable of a whole plan has been left out so far.
    invariant if is_whole_plan { laid.wires.cables == cables[..at] }

    proof can_be_laid_again(cables, @reels, at)
    if @is_open(cable.walkway) {
      _ = laid.lay([cable.walkway], cable.gauge) catch _ {}
    }
  }

  laid
}

pub data Score is Json { meals: u16, meters: u16 }

pub fn Score.beats(self, other: Score) -> Bool {
  @meals > other.meals or (@meals == other.meals and @meters < other.meters)
}

// Each goal that an evening meets earns a lantern.
pub type Goal = two_thirds | every_meal | match_the_fundi

pub fn Night.two_thirds_of_meals(self) -> Int { (@market.all_meals() * 2).ceil_div(3) }

// This works out its own figures, so that a slip in the code's can't change both.
spec fn Night.earns(self, goal: Goal, score: Score) -> Bool {
  all_meals =
    @market.stalls.sum(stall => max(stall.closes - stall.opens, 0) * stall.dish.meals_per_tick)
  fundi_meters = @fundi_cables.sum(cable => Int(cable.walkway.meters))
  match goal {
    :two_thirds => score.meals * 3 >= all_meals * 2
    :every_meal => score.meals >= all_meals
    :match_the_fundi => score.meals >= all_meals and score.meters <= fundi_meters
  }
}

pub fn Night.is_met(self, goal: Goal, score: Score) -> Bool {
  claim result == @earns(goal, score)

  is_sold_out = score.meals >= @market.all_meals()
  match goal {
    :two_thirds => score.meals >= @two_thirds_of_meals()
    :every_meal => is_sold_out
    :match_the_fundi => is_sold_out and score.meters <= @fundi_meters()
  }
}

pub fn Night.lanterns(self, score: Score) -> Int {
  claim result
    == Int(@earns(:two_thirds, score))
      + Int(@earns(:every_meal, score))
      + Int(@earns(:match_the_fundi, score))

  Goal.all.count(goal => @is_met(goal, score))
}

// Only the best score is kept, so a new best mustn't put out a lantern that the old one lit.
pub proof fn keeps_every_lantern(tonight: Night, goal: Goal, earlier: Score, later: Score) {
  require later.beats(earlier) and later.meals <= tonight.market.all_meals()
  claim if tonight.earns(goal, earlier) { tonight.earns(goal, later) }
}

// An evening that lights a new lantern is always kept as the best.
pub proof fn keeps_a_new_lantern(tonight: Night, goal: Goal, earlier: Score, later: Score) {
  require earlier.meals <= tonight.market.all_meals()
  claim if tonight.earns(goal, later) and not tonight.earns(goal, earlier) { later.beats(earlier) }
}
