// The film's title, which heads the board and each release.
import calls { Edit }
import server/backend { Tx, User }
import ../share/entries { Caption }
import ./state { State }

export query get(user: User, db: State) -> Caption { db.film_to_read(user).title }

export mutation set(edit db: State, edit tx: Tx, change: Edit<Caption>) -> Caption {
  edit film = db.film_to_change(tx, :plan)
  film.title = change.over(film.title)
  film.title
}
