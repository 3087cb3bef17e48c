// The frame around the screens that need an account.
import avatar { Avatar }
import icons { Icon }
import router
import ../../src/menu
import ./layout { Layout }

pub view Shell(children: view()) in Layout {
  live me = await Server.menu.mine()

  task live { await Server.follow_changes() }

  <div class="shell side">
    <header>
      <a class="brand" href="/"><Icon name={icons.life_buoy}/>"Help desk"</a>
      <nav>
        <NavLink href="/"><Icon name={icons.send}/>"My requests"</NavLink>
        for desk in @me.desks {
          <NavLink href="/desks/{desk.id}" count={desk.waiting}>
            <Icon name={icons.inbox}/>{desk.name}
          </NavLink>
        }
        if @me.disputes is some(count) {
          <NavLink href="/referee" count={count}><Icon name={icons.gavel}/>"Referee"</NavLink>
        }
        if @me.is_admin {
          <NavLink href="/teams"><Icon name={icons.network}/>"Teams"</NavLink>
          <NavLink href="/people"><Icon name={icons.users}/>"People"</NavLink>
        }
      </nav>
      <div class="row me">
        <Avatar name={@me.name}/>
        <a href="/account">{@me.name}</a>
        <button
          class="ghost icon end"
          aria-label="Sign out"
          title="Sign out"
          on.click={Server.sign_out("/")}
        >
          <Icon name={icons.log_out}/>
        </button>
      </div>
    </header>
    <main class="flow">children()</main>
  </div>
}

view NavLink(href: Href, count: Int = 0, children: view()) {
  live is_current = "{href}" == "/{router.segments().join("/")}"

  <a href={href} aria-current={if @is_current { "page" }}>
    children()
    if count > 0 { <span class="badge primary count">{count}</span> }
  </a>
}
