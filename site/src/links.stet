// Which teams and arrows a trail's drawing has, before any of them is given a place.
import ../../src/trail { Outcome, Referral }

// Referrals that repeat one another share an arrow, so it has several `numbers`. `from` and `to`
// are positions in `teams_in`, which is also the teams' order around the ring.
pub data Link { from: Size, to: Size, outcome: Outcome, numbers: List<Int>, is_in_circle: Bool }

pub fn teams_in(referrals: [Referral]) -> List<Text> {
  var teams = List<Text>()
  for referral in referrals {
    if not teams.has(referral.from) { teams.push(referral.from) }
    if not teams.has(referral.to) { teams.push(referral.to) }
  }

  teams
}

pub fn links_in(referrals: [Referral], teams: [Text]) -> List<Link> {
  var links = Map<(Size, Size, Outcome), Link>()
  for referral in referrals {
    from = teams.find(referral.from) else panic("every team is listed")
    to = teams.find(referral.to) else panic("every team is listed")
    blank = Link { from, to, outcome: referral.outcome, numbers: [], is_in_circle: false }
    edit link = links.get_or_insert((from, to, referral.outcome), blank)
    link.numbers.push(referral.number)
    if referral.is_in_circle { link.is_in_circle = true }
  }

  links.values()
}

// In these, `count` is the number of teams.
fn Link.places_ahead(self, count: Int) -> Int { (Int(@to) - @from).floor_mod(count) }

pub fn Link.is_clockwise(self, count: Int) -> Bool { 2 * @places_ahead(count) <= count }

pub fn Link.joins_neighbors(self, count: Int) -> Bool {
  @places_ahead(count) == 1 or @places_ahead(count) == count - 1
}

// Links with the same side would be drawn on top of each other. The referee's have none.
pub fn Link.side(self, count: Int) -> (Size, Size)? {
  if @outcome is :assigned | :called { return none }
  if @is_clockwise(count) { (@from, @to) } else { (@to, @from) }
}
