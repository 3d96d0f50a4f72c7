// What a ranger's page needs to log a sighting.
import server/backend { User }
import ../share/accepting { Closings }
import ../share/fixing { Reopenings }
import ../share/park { Park }
import ./access
import ./species
import ./species { Listed }
import ./state { State }

pub data Kit { park: Park, reopenings: Reopenings, closings: Closings, listed: List<Listed> }

export query kit(user: User, db: State) -> Kit {
  _ = access.ranger(user)
  Kit {
    park: db.park,
    reopenings: db.reopenings,
    closings: db.closings,
    listed: species.by_name(db),
  }
}
