// A shelf of requests as a table, which the server searches, sorts and pages.
import calls
import unicode
import extra/data_table { Column, Query }
import ../../src/excerpt { Excerpt }
import ../../src/lists { Listed }
import ../../src/shelves { Shelf }
import ./status { Ago, Deadlines, OverdueBadge, StatusBadge, UrgentBadge }

pub view RequestTable(shelf: Shelf, team_id: Str = "", label: Str, empty: Str) {
  var query = Query {}
  live latest = Server.lists.page(shelf, team_id, @query)
  live found = calls.keep_previous(@latest)
  live table = data_table.table(
    @found.value?.rows,
    listed => listed.summary.id,
    columns_for(shelf),
    @query,
    server_total: @found.value?.total else 0,
    is_loading: @found.is_stale,
    on.query: @query = value,
  )

  if @found.value?.total == 0 and not @query.is_filtered() and not @found.is_stale {
    <p class="empty">{empty}</p>
  } else {
    <div class="stack searchable">
      <data_table.Search table={@table} label="Search requests and messages"/>
      <data_table.Table table={@table} label={label}>
        view cell(listed, field) { <Cell listed={listed} field={field} shelf={shelf}/> }
      </data_table.Table>
      if (@found.value?.total else 0) > 10 { <data_table.Footer table={@table}/> }
    </div>
  }
}

fn columns_for(shelf: Shelf) -> List<Column> {
  title = data_table.column("title", "Request", cell_class: "wrap")
  state = data_table.column("status", "Status", sortable: false)
  if shelf is :held { return [title, state, data_table.column("sent_at", "Sent")] }
  [title, data_table.column("holder", "Team"), state, data_table.column("moved_at", "Last move")]
}

view Cell(listed: Listed, field: Str, shelf: Shelf) {
  live request = listed.summary

  match field {
    "title" => <div>
      <a class="row-link" href="/requests/{@request.id}">{@request.title}</a>
      <small class="muted">"#{@request.number} · {@request.asker}"</small>
      if listed.excerpt is some(excerpt) { <ExcerptLine excerpt={excerpt}/> }
    </div>
    "holder" => "{@request.holder}"
    "status" => <div>
      <div class="row">
        <StatusBadge request={@request}/>
        <UrgentBadge request={@request}/>
        <OverdueBadge request={@request}/>
        if shelf is :held and listed.reply is none { <span class="badge">"Needs a reply"</span> }
      </div>
      <Deadlines request={@request}/>
    </div>
    "sent_at" => <Ago time={@request.sent_at}/>
    else => <Ago time={@request.moved_at}/>
  }
}

view ExcerptLine(excerpt: Excerpt) {
  <p class="excerpt">
    <bdi>{excerpt.author}</bdi>
    ": "
    <q dir="auto" class.start-cut={excerpt.is_start_cut} class.end-cut={excerpt.is_end_cut}>
      {single_spaced(excerpt.text)}
    </q>
  </p>
}

// Makes each run of line breaks and spaces one space. CSS would leave some kinds as they are.
fn single_spaced(text: Str) -> Text {
  var spaced = "", is_in_run = false
  for c in text.chars {
    is_blank = unicode.trim("{c}").is_empty()
    if not is_blank { spaced.push_char(c) } else if not is_in_run { spaced.push(' ') }
    is_in_run = is_blank
  }

  spaced
}

expect single_spaced("\n\nHello,\r\n \u{a0}Zoë\n") == " Hello, Zoë "
