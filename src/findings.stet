// Compares the children, and chooses the findings that get a title card.
import ./cast { Child, Reading }
import ./shape { Outlier, Tiers }

pub type Finding = towering | record | outlier(Outlier) | tiers(Tiers) | flat_top | droop(Size)

// `child` is a position in the cast.
pub data Gasp { child: Size, finding: Finding }

// What the card says is true of the child that it names.
pub spec fn is_true(children: [Child], gasp: Gasp) -> Bool {
  gasp.child < children.size and {
    readings = children[gasp.child].readings
    match gasp.finding {
      :towering => towers_alone(children, gasp.child)
      :record => holds_the_record(children, gasp.child)
      :outlier(found) => shape.stands_alone(readings, found)
      :tiers(found) => shape.is_divided(readings, found)
      :flat_top => shape.is_steady(readings)
      :droop(count) =>
        count == readings.count(each => each.level < 0) and count * 4 >= readings.size
    }
  }
}

// Gives each kind of finding to the one child who shows it best, so that no card is repeated.
pub fn gasps(children: [Child], span: Int) -> List<Gasp> {
  claim every gasp in result { is_true(children, gasp) }
  claim every gasp in result { is_best_of_its_kind(children, span, gasp) }

  // Each kind that some child shows gets one card. A record gets one only if nothing else does.
  claim every i, gasp in result {
    every j in 0..i { kind_of(result[j].finding) != kind_of(gasp.finding) }
  }

  claim has_card(result, :towering) == any at in 0..children.size { leads_clearly(children, at) }
  claim has_card(result, :outlier)
    == any each in children { shape.has_outlier(each.readings, span) }
  claim has_card(result, :tiers) == any each in children { shape.tiers(each, span) is not none }
  claim has_card(result, :flat_top)
    == any each in children { shape.has_flat_top(each.readings, span) }
  claim has_card(result, :droop) == any each in children { quarter_sink_to(each, -1) }
  claim if has_card(result, :record) { result.size == 1 }
  claim every at in 0..children.size {
    if holds_the_record(children, at) { result.size > 0 }
  }

  var found = List<Gasp>()
  if towering(children) is some(child) { found.push(Gasp { child, finding: :towering }) }
  candidates = [
    loneliest_outlier(children, span),
    widest_tiers(children, span),
    flattest_top(children, span),
    deepest_droop(children),
  ]
  found.append(candidates.filter_map(each => each))
  if found.is_empty() and record_holder(children) is some(child) {
    found.push(Gasp { child, finding: :record })
  }

  found
}

spec fn is_best_of_its_kind(children: [Child], span: Int, gasp: Gasp) -> Bool {
  match gasp.finding {
    :towering => leads_clearly(children, gasp.child)
    :record => holds_the_record(children, gasp.child)
    :droop(_) => droops_deepest(children, gasp.child)
    :outlier(_) | :tiers(_) | :flat_top =>
      scores_best(children, span, kind_of(gasp.finding), gasp.child)
  }
}

// The winner has that shape, no other child scores more for it, and no earlier one as much.
spec fn scores_best(children: [Child], span: Int, kind: Kind, winner: Int) -> Bool {
  0 <= winner < children.size
    and score_of(children[winner], span, kind) is some(top)
    and every at, child in children {
      if score_of(child, span, kind) is some(score) {
        score < top or (score == top and at >= winner)
      }
    }
}

// An outlier or tiers score by the width of the gap, and a flat top by how thin it is.
spec fn score_of(child: Child, span: Int, kind: Kind) -> Int? {
  match kind {
    :outlier if shape.has_outlier(child.readings, span) => shape.end_gap(child.readings)
    :tiers if shape.tiers(child, span) is some(found) => found.gap
    :flat_top if shape.has_flat_top(child.readings, span) => -shape.full_range(child.readings)
    else => none
  }
}

spec type Kind = towering | record | outlier | tiers | flat_top | droop

spec fn kind_of(finding: Finding) -> Kind {
  match finding {
    :towering => :towering
    :record => :record
    :outlier(_) => :outlier
    :tiers(_) => :tiers
    :flat_top => :flat_top
    :droop(_) => :droop
  }
}

spec fn has_card(found: [Gasp], kind: Kind) -> Bool {
  any gasp in found { kind_of(gasp.finding) == kind }
}

fn loneliest_outlier(children: [Child], span: Int) -> Gasp? {
  claim (result is not none) == any each in children { shape.has_outlier(each.readings, span) }
  claim if result is some(gasp) {
    kind_of(gasp.finding) == :outlier
      and is_true(children, gasp)
      and scores_best(children, span, :outlier, gasp.child)
  }

  best(
    children,
    child => shape.furthest_outlier(child, span).map(each => (each.gap, Finding.outlier(each))),
  )
}

fn widest_tiers(children: [Child], span: Int) -> Gasp? {
  claim (result is not none) == any each in children { shape.tiers(each, span) is not none }
  claim if result is some(gasp) {
    kind_of(gasp.finding) == :tiers
      and is_true(children, gasp)
      and scores_best(children, span, :tiers, gasp.child)
  }

  best(children, child => shape.tiers(child, span).map(each => (each.gap, Finding.tiers(each))))
}

fn flattest_top(children: [Child], span: Int) -> Gasp? {
  claim (result is not none) == any each in children { shape.has_flat_top(each.readings, span) }
  claim if result is some(gasp) {
    kind_of(gasp.finding) == :flat_top
      and is_true(children, gasp)
      and scores_best(children, span, :flat_top, gasp.child)
  }

  best(children, child => shape.flat_top(child, span).map(range => (-range, Finding.flat_top)))
}

// `judge` gives a score and a finding. The first of the highest scores wins.
fn best(children: [Child], judge: fn(Child) -> (Int, Finding)?) -> Gasp? {
  claim if result is some(gasp) {
    gasp.child < children.size
      and judge(children[gasp.child]) is some((_, finding))
      and finding == gasp.finding
  }

  claim (result is none) == every child in children { judge(child) is none }
  claim if result is some(gasp) and judge(children[gasp.child]) is some((top, _)) {
    every at, child in children {
      if judge(child) is some((score, _)) { score < top or (score == top and at >= gasp.child) }
    }
  }

  var leader: Gasp? = none, top_score = 0
  for at, child in children {
    invariant if leader is some(gasp) {
      gasp.child < at and judge(children[gasp.child]) == (top_score, gasp.finding)
    }

    invariant every i in 0..at {
      if judge(children[i]) is some((score, _)) {
        leader is some(gasp) and (score < top_score or (score == top_score and i >= gasp.child))
      }
    }

    if judge(child) is some((score, finding)) and (leader is none or score > top_score) {
      (leader, top_score) = (Gasp { child: at, finding }, score)
    }
  }

  leader
}

// The highest reading that most of the child's readings reach.
pub fn low_median(child: Child) -> read Reading { child.readings[(child.readings.size - 1) / 2] }

fn high_median(child: Child) -> read Reading { child.readings[child.readings.size / 2] }

spec fn most_reach(child: Child, level: Int) -> Bool {
  child.readings.count(each => each.level >= level) * 2 > child.readings.size
}

proof fn most_reach_the_low_median(child: Child, level: Int) {
  claim most_reach(child, level) == (level <= low_median(child).level)

  below = child.readings.count(each => each.level < level)
  prove below == shape.count_below(child, level)
}

spec fn towers_alone(children: [Child], winner: Int) -> Bool {
  children.size >= 2 and 0 <= winner < children.size and every at, child in children {
    most_reach(child, low_median(children[winner]).level) == (at == winner)
  }
}

// Its median leads each of the others by over a quarter of its own interquartile range. Of two
// middle readings, the one that makes the lead smaller counts.
spec fn leads_clearly(children: [Child], winner: Int) -> Bool {
  children.size >= 2 and 0 <= winner < children.size and every at, child in children {
    (own, others) = (children[winner].readings, child.readings)
    lead = own[(own.size - 1) / 2].level - others[others.size / 2].level
    at == winner or lead * 4 > shape.interquartile_range(own)
  }
}

// Returns the child whose median is clearly the highest, if there are others to compare it with.
pub fn towering(children: [Child]) -> Size? {
  claim if result is some(winner) { towers_alone(children, winner) }
  claim every at in 0..children.size { (result == at) == leads_clearly(children, at) }

  if children.size < 2 { return none }
  leader = try children.find_max_by(child => low_median(child).level)
  bar = low_median(children[leader]).level

  // A lead that's tiny beside the leader's own spread is no finding.
  margin = shape.middle_half(children[leader].readings) / 4
  for at, child in children {
    if at != leader and high_median(child).level + margin >= bar { return none }
  }

  prove every child in children { most_reach(child, bar) == (bar <= low_median(child).level) } by {
    most_reach_the_low_median(child, bar)
  }

  leader
}

spec fn quarter_sink_to(child: Child, level: Int) -> Bool {
  child.readings.count(each => each.level <= level) * 4 >= child.readings.size
}

// However far down a quarter of any child's readings go, so do a quarter of the winner's.
spec fn droops_deepest(children: [Child], winner: Int) -> Bool {
  0 <= winner < children.size and every child in children {
    every level: Int {
      if quarter_sink_to(child, level) { quarter_sink_to(children[winner], level) }
    }
  }
}

// Of children who droop alike, the first gets the card.
fn deepest_droop(children: [Child]) -> Gasp? {
  claim if result is some(gasp) { kind_of(gasp.finding) == :droop and is_true(children, gasp) }
  claim if result is some(gasp) { droops_deepest(children, gasp.child) }
  claim (result is not none) == any child in children { quarter_sink_to(child, -1) }

  if children.is_empty() { return none }
  var leader = 0
  for at, child in children {
    invariant every each in children[..at] { depth(children[leader]).level <= depth(each).level }

    if droops_more(child, children[leader]) { leader = at }
  }

  prove every child in children {
    every level: Int {
      quarter_sink_to(child, level) == (depth(child).level <= level)
    }
  } by {
    a_quarter_sink_to_the_depth(child, level)
  }

  // If the deepest child doesn't droop, nobody does.
  Gasp { child: leader, finding: :droop(try shape.droop(children[leader])) }
}

// The lower depth wins, and then the larger share of readings below the crown.
fn droops_more(child: Child, other: Child) -> Bool {
  (own, others) = (depth(child), depth(other))
  if own.level != others.level { return own.level < others.level }

  // Beside a far larger number, different depths can round to one level.
  if own.cell.number.is_below(others.cell.number) { return true }
  if others.cell.number.is_below(own.cell.number) { return false }
  shape.count_below(child, 0) * other.readings.size
    > shape.count_below(other, 0) * child.readings.size
}

// The lowest reading that at least a quarter of the child's readings are at or below.
fn depth(child: Child) -> read Reading { child.readings[child.readings.size.ceil_div(4) - 1] }

proof fn a_quarter_sink_to_the_depth(child: Child, level: Int) {
  claim quarter_sink_to(child, level) == (depth(child).level <= level)
}

spec fn holds_the_record(children: [Child], winner: Int) -> Bool {
  children.size >= 2 and 0 <= winner < children.size and every at, child in children {
    at == winner or every each in child.readings { each.level < children[winner].highest().level }
  }
}

// Returns the child whose highest reading is above all of the others' readings.
pub fn record_holder(children: [Child]) -> Size? {
  claim if result is some(winner) { holds_the_record(children, winner) }
  claim every at in 0..children.size {
    if holds_the_record(children, at) { result == at }
  }

  if children.size < 2 { return none }
  leader = try children.find_max_by(child => child.highest().level)
  for at, child in children {
    if at != leader and child.highest().level >= children[leader].highest().level { return none }
  }

  leader
}
