// A team's desk: the offers that it has to answer, and the requests that it holds.
import widgets/tabs
import ../../src/lists
import ../../src/menu
import ../../src/shelves { Shelf }
import ./request_cards { RequestCards }
import ./request_table { RequestTable }
import ./shell { Shell }

view DeskScreen(id: Text, edit show: Shelf = :held) at "/desks/{id}" in Shell {
  live desk = await Server.menu.desk(id)
  live offers = await Server.lists.all(:offered, id)

  <title>{@desk.name}</title>
  <header>
    <hgroup>
      <h1>{@desk.name}</h1>
      <p>"A request is yours until you resolve it, or another team accepts it."</p>
    </hgroup>
  </header>
  if not @offers.is_empty() {
    <section>
      <h2>"{@offers.size.with_noun("offer", "offers")} to answer"</h2>
      <RequestCards requests={@offers}/>
    </section>
  }
  <div class="stack tabbed">
    <tabs.Tabs
      id="desk"
      aria-label="Requests"
      items={[Shelf.held, Shelf.handled]}
      selected={@show}
      on.select={@show = value}
    >
      view label(shelf) {
        if shelf is :held { "Held by us" } else { "Earlier" }
      }
    </tabs.Tabs>
    <tabs.Panel id="desk">
      if @show is :held {
        <RequestTable
          shelf={:held}
          team_id={id}
          label="Open requests"
          empty="All clear. Your team holds no requests."
        />
      } else {
        <RequestTable
          shelf={:handled}
          team_id={id}
          label="Earlier requests"
          empty="Requests that you resolve, decline or pass on will be kept here."
        />
      }
    </tabs.Panel>
  </div>
}
