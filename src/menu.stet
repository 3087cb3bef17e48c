// Where a user can go, and how much is waiting for them there.
import server/backend { User }
import ./access
import ./account
import ./state { State }

// `waiting` counts the requests that the team holds, and those that it's been offered.
pub data MenuDesk { key id: Text, name: Text, waiting: Int }

// `disputes` is none for anyone but a referee.
pub data Menu { name: Text, desks: List<MenuDesk>, disputes: Int?, is_admin: Bool }

export query mine(user: User, db: State) -> Menu {
  Menu {
    name: account.name_of(db, user.id),
    desks: db.teams_of(user.id).map(id => desk_of(db, user, id)),
    disputes: if access.is_referee(user) {
      access.shelf_size(db, user, :disputed, "")
    } else {
      none
    },
    is_admin: access.is_admin(user),
  }
}

export query desk(user: User, db: State, id: Text) -> MenuDesk { desk_of(db, user, id) }

fn desk_of(db: State, user: User, id: Str) -> MenuDesk {
  waiting = access.shelf_size(db, user, :held, id) + access.shelf_size(db, user, :offered, id)
  MenuDesk { id, name: db.team_name(id), waiting }
}
