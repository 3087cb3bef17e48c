// Requests as cards, for the short lists that need someone's attention.
import icons { Icon }
import ../../src/lists { Listed }
import ./status { Ago, Deadlines, OverdueBadge, StatusBadge, UrgentBadge }
import ./trail_panel { PrivateReason }

pub view RequestCards(requests: [Listed], empty: Str = "") {
  if requests.is_empty() {
    <p class="empty">{empty}</p>
  } else {
    <div class="cards">
      for listed in requests key listed.summary.id { <RequestCard listed={listed}/> }
    </div>
  }
}

view RequestCard(listed: Listed) {
  live request = listed.summary

  <article class="card stack request-card">
    <div>
      <h3><a href="/requests/{@request.id}">{@request.title}</a></h3>
      <small class="muted">
        "#{@request.number} · {@request.asker}, " <Ago time={@request.sent_at}/>
      </small>
    </div>
    <div class="row route">
      for i, team in listed.route key i {
        if i < listed.route.size - 1 {
          <span>{team}</span>
          <Icon name={icons.arrow_right}/>
        } else {
          <span class="current">"With {team}"</span>
        }
      }
      if @request.status is not :working { <StatusBadge request={@request}/> }
      <UrgentBadge request={@request}/>
      <OverdueBadge request={@request}/>
    </div>
    <Deadlines request={@request}/>
    if listed.reason is some(reason) {
      <PrivateReason text={reason}/>
    } else if listed.reply is some(reply) {
      <p class="muted latest-reply"><Icon name={icons.message_circle}/>" {reply}"</p>
    }
  </article>
}
