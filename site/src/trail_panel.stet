// A request's trail of referrals, as a drawing and as a numbered list.
import icons { Icon }
import ../../src/trail { Act, Referral }
import ./status { Ago, DeadlineLine }
import ./trail_drawing { TrailDrawing }

pub view TrailPanel(referrals: [Referral], holder: Str) {
  <section class="stack" aria-label="Trail">
    <h2>"Trail"</h2>
    if referrals.is_empty() {
      <p class="empty">"It was sent to {holder}, and hasn't been passed on."</p>
    } else {
      <TrailDrawing referrals={referrals} holder={holder}/>
      <ol class="referrals">
        for referral in referrals { <ReferralRow referral={referral}/> }
      </ol>
    }
  </section>
}

view ReferralRow(referral: Referral) {
  <li class="referral {referral.outcome.name}" class.in-circle={referral.is_in_circle}>
    <span class="marker">{referral.number}</span>
    <div>
      <ActLine words={proposal(referral)} act={referral.made}/>
      if referral.due is some(due) { <DeadlineLine label="Deadline:" due={due}/> }
      if referral.answered is some(answer) {
        <ActLine words={result_of(referral)} act={answer}/>
      } else {
        <p><strong>{result_of(referral)}</strong></p>
      }
    </div>
  </li>
}

view ActLine(words: Str, act: Act) {
  <p>
    <strong>{words}</strong>
    <small class="muted">
      if act.person is some(person) { "{person}, " }
      <Ago time={act.time}/>
    </small>
  </p>
  if act.reason is some(reason) { <PrivateReason text={reason}/> }
}

pub view PrivateReason(text: Str) {
  <p class="reason" title="A private reason, which the asker can't read">
    <Icon name={icons.eye_off}/>
    <span class="sr-only">"Private reason: "</span>
    <q>{text.trim()}</q>
  </p>
}

fn proposal(referral: Referral) -> Text {
  match referral.outcome {
    :assigned => "The referee assigned it to {referral.to}"
    :called => "{referral.made.person else "The asker"} called the referee, as {referral.from} hadn't answered in time"
    :circled => "{referral.from} offered it back to {referral.to}"
    else => "{referral.from} offered it to {referral.to}"
  }
}

fn result_of(referral: Referral) -> Text {
  match referral.outcome {
    :waiting => "Waiting for an answer"
    :accepted => "{referral.to} accepted"
    :declined => "{referral.to} declined"
    :expired => "{referral.to} didn't answer in time"
    :withdrawn => "{referral.from} withdrew the offer"
    :lapsed => "It was closed before they answered"
    :cut_short => "The referee was called before they answered"
    :called => "That left it for the referee to assign"
    :circled => "That made a circle, so it went to the referee"
    :assigned => "It can't be passed on"
  }
}
