// The frame around the screens that need an account.
import avatar { Avatar }
import icons { Icon }
import router
import ../../src/account
import ./layout { Layout }

pub view Shell(children: view()) in Layout {
  live name = await Server.account.my_name()
  live is_admin = await Server.account.is_admin()

  task live { await Server.follow_changes() }

  <div class="shell side">
    <header>
      <a class="brand" href="/"><Icon name={icons.life_buoy}/>"Help desk"</a>
      <nav>
        <NavLink href="/"><Icon name={icons.send}/>"My requests"</NavLink>
        if @is_admin {
          <NavLink href="/teams"><Icon name={icons.network}/>"Teams"</NavLink>
          <NavLink href="/people"><Icon name={icons.users}/>"People"</NavLink>
        }
      </nav>
      <div class="row me">
        <Avatar name={@name}/>
        <a href="/account">{@name}</a>
        <button
          class="ghost icon end"
          aria-label="Sign out"
          title="Sign out"
          on.click={Server.sign_out("/")}
        >
          <Icon name={icons.log_out}/>
        </button>
      </div>
    </header>
    <main class="flow">children()</main>
  </div>
}

view NavLink(href: Href, children: view()) {
  live is_current = "{href}" == "/{router.segments().join("/")}"

  <a href={href} aria-current={if @is_current { "page" }}>
    children()
  </a>
}
