// A request's conversation.
import avatar { Avatar }
import ../../src/conversation { Post }
import ./layout { LongField }
import ./status { Ago }

pub view Thread(id: Str, posts: [Post], may_reply: Bool) {
  <section class="stack thread" aria-label="Conversation">
    <h2>"Conversation"</h2>
    for i, post in posts key i { <PostCard post={post}/> }
    if may_reply {
      <form
        on.submit={
          await Server.conversation.reply(id, form)
          form.reset()
        }
      >
        <LongField label="Reply" name="text"/>
        <div class="row">
          <small class="muted">"The asker and every team on the trail can read this."</small>
          <button class="end">"Send reply"</button>
        </div>
      </form>
    }
  </section>
}

view PostCard(post: Post) {
  <article class="post {post.kind.name}">
    <Avatar name={post.author}/>
    <div>
      <div class="row byline">
        <strong>{post.author}</strong>
        if post.on_behalf_of is some(team) { <span class="badge">{team}</span> }
        if post.kind is :resolution { <span class="badge success">"Resolved it"</span> }
        if post.kind is :reopening { <span class="badge warning">"Reopened it"</span> }
        <small class="muted"><Ago time={post.time}/></small>
      </div>
      <p>{post.text.trim()}</p>
    </div>
  </article>
}
