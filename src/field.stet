// What a ranger's page needs to log a sighting, which their phone keeps for when it has no signal.
import server/backend { User }
import ../share/accepting { Closings }
import ../share/fixing { Reopenings }
import ../share/park { Park }
import ./access
import ./account { Me }
import ./species
import ./species { Listed }
import ./state { State }

pub data Kit {
  me: Me,
  park: Park,
  reopenings: Reopenings,
  closings: Closings,
  listed: List<Listed>,
}

export query kit(user: User, db: State) -> Kit {
  _ = access.ranger(user)
  Kit {
    me: Me.of(db, user),
    park: db.park,
    reopenings: db.reopenings,
    closings: db.closings,
    listed: species.by_name(db),
  }
}
