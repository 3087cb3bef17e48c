// Where a user can go, and how much is waiting for them there.
import server/backend { Now, User }
import ./access
import ./account
import ./state { State }

// `waiting` counts the requests that the team holds, and those that it's been offered.
pub data MenuDesk { key id: Text, name: Text, waiting: Int }

// `disputes` is none for anyone but a referee.
pub data Menu { name: Text, desks: List<MenuDesk>, disputes: Int?, is_admin: Bool }

export query mine(user: User, db: State, now: Now) -> Menu {
  Menu {
    name: account.name_of(db, user.id),
    desks: db.teams_of(user.id).map(id => desk_of(db, user, id, now)),
    disputes: if access.is_referee(user) {
      access.shelf_size(db, user, :disputed, "", now)
    } else {
      none
    },
    is_admin: access.is_admin(user),
  }
}

export query desk(user: User, db: State, now: Now, id: Text) -> MenuDesk {
  desk_of(db, user, id, now)
}

fn desk_of(db: State, user: User, id: Str, now: Moment) -> MenuDesk {
  waiting =
    access.shelf_size(db, user, :held, id, now) + access.shelf_size(db, user, :offered, id, now)
  MenuDesk { id, name: db.team_name(id), waiting }
}
