// What a screen says to someone whose move came after another. The mails in notices.stet tell of
// the same steps, and have their own words, so that either can be reworded alone.
import ./custody { Custody, Step }
import ./state { State }

// Both a late move's refusal and `Details.too_late` have to be just this, since a dialog compares
// the two (site/src/overtaking.stet).
pub fn message(db: State, held: Custody) -> Text {
  step = held.steps.last() else return "Your screen was out of date, so nothing was changed."
  "Nothing was changed, because {what_happened(db, step)} first."
}

fn what_happened(db: State, step: Step) -> Text {
  holder = db.team_name(step.holder)
  match step.event {
    :offered(team) => "{holder} offered this request to {db.team_name(team)}"
    :circled(_) => "{holder} sent this request to the referee"
    :called_referee => "the asker called the referee"
    :withdrawn => "{holder} withdrew the offer"
    :accepted(team) => "{db.team_name(team)} accepted this request"
    :declined(team) => "{db.team_name(team)} declined this request"
    :expired(_) => "the offer expired"
    :assigned(team) => "a referee assigned this request to {db.team_name(team)}"
    :resolved => "{holder} resolved this request"
    :canceled => "this request was canceled"
    :reopened | :reopened_for_referee => "this request was reopened"
  }
}
