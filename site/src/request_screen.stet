// One request: who holds it, how it got there, and what's been said.
import icons { Icon }
import ../../src/requests
import ../../src/summary { Summary }
import ./actions { Actions }
import ./shell { Shell }
import ./status { Ago, Deadlines, OverdueBadge, StatusBadge, UrgentBadge, tone }
import ./thread { Thread }
import ./trail_panel { TrailPanel }

view RequestScreen(id: Text, edit before: Text? = none) at "/requests/{id}" in Shell {
  live details = await Server.requests.one(id, @before)
  live asker_address = await Server.requests.asker_address(id)
  live request = @details.summary

  <title>"#{@request.number} {@request.title}"</title>
  <header>
    <hgroup>
      <h1>{@request.title}</h1>
      <p>
        // Without `bdi`, a name could turn the address around with a right-to-left override.
        "#{@request.number} · Sent by " <bdi>{@request.asker}</bdi>
        " (" <strong dir="ltr">{@asker_address}</strong> ") "
        <Ago time={@request.sent_at}/>
      </p>
    </hgroup>
    <div class="row">
      <OverdueBadge request={@request}/>
      <UrgentBadge request={@request}/>
      <StatusBadge request={@request}/>
    </div>
  </header>
  <div class="holder tone-{tone(@request.status)}">
    <Holder request={@request} was_called={@details.referrals.last()?.outcome == :called}/>
    <Actions details={@details}/>
  </div>
  if @details.must_stand_aside {
    <p class="alert">"This is your own request, so a colleague has to handle it."</p>
  }
  <div class="request-columns">
    <Thread
      id={id}
      posts={@details.posts}
      hides_later_posts={@details.hides_later_posts}
      may_reply={@details.may_reply}
      before={edit @before}
    />
    <TrailPanel referrals={@details.referrals} holder={@request.holder}/>
  </div>
}

view Holder(request: Summary, was_called: Bool) {
  <span class="emblem">
    match request.status {
      :working => <Icon name={icons.hand_helping}/>
      :offered => <Icon name={icons.arrow_right_left}/>
      :with_referee if was_called => <Icon name={icons.gavel}/>
      :with_referee => <Icon name={icons.refresh_cw}/>
      :assigned => <Icon name={icons.lock}/>
      :resolved => <Icon name={icons.check}/>
      :canceled => <Icon name={icons.x}/>
    }
  </span>
  <div role="status">
    <h2>{headline(request)}</h2>
    <p>{explanation(request, was_called)}</p>
    <Deadlines request={request}/>
  </div>
}

fn headline(request: Summary) -> Text {
  match request.status {
    :resolved => "{request.holder} resolved this request"
    :canceled => "{request.asker} canceled this request"
    else => "{request.holder} holds this request"
  }
}

fn explanation(request: Summary, was_called: Bool) -> Text {
  other = request.offered_to else "another team"
  match request.status {
    :working => "It's theirs until they resolve it or another team accepts it."
    :offered => "It's on offer to {other}, and only moves if they accept."
    :with_referee if was_called =>
      "{request.asker} called the referee, who will pick who must finish it."
    :with_referee => "It was going in a circle, so a referee will pick who must finish it."
    :assigned => "A referee picked them to finish it. It can't be passed on."
    :resolved => "If it isn't fixed, {request.asker} can reopen it."
    :canceled => "It was with {request.holder} at the time."
  }
}
