// A request's conversation.
import avatar { Avatar }
import ../../src/conversation { Post }
import ./layout { LongField }
import ./status { Ago }

// `posts` is the page that ends just before the post whose id is `before`, or else the last page.
pub view Thread(
  id: Str,
  posts: [Post],
  hides_later_posts: Bool,
  may_reply: Bool,
  edit before: Text?,
) {
  <section class="stack thread" aria-label="Conversation" tabindex="-1">
    <h2>"Conversation"</h2>
    if posts.first() is some(first) and first.kind is not :question {
      <button on.click={@before = first.id}>"Earlier messages"</button>
    }
    for post in posts { <PostCard post={post}/> }
    if @before is not none {
      <button on.click={@before = none}>"Latest messages"</button>
    }
    if hides_later_posts {
      <p class="alert">"Later messages aren't shown to your team"</p>
    }
    if may_reply {
      <form
        on.submit={
          await Server.conversation.reply(id, form)
          form.reset()
          @before = none
        }
      >
        <LongField label="Reply" name="text"/>
        <div class="row">
          <small class="muted">
            "The asker can read this, as can any team that holds the request or has the offer, now or later. So can the referees and admins, if it's ever sent to a referee or the asker calls one."
          </small>
          <button class="end">"Send reply"</button>
        </div>
      </form>
    }
  </section>
}

view PostCard(post: Post) {
  <article class="post {post.kind.name}">
    <Avatar name={post.author}/>
    <div>
      <div class="row byline">
        <strong>{post.author}</strong>
        if post.on_behalf_of is some(team) { <span class="badge">{team}</span> }
        if post.kind is :resolution { <span class="badge success">"Resolved it"</span> }
        if post.kind is :reopening { <span class="badge warning">"Reopened it"</span> }
        <small class="muted"><Ago time={post.time}/></small>
      </div>
      <p>{post.text.trim()}</p>
    </div>
  </article>
}
