// What a ranger's page needs to log a sighting, which their phone keeps for when it has no signal.
import json { Json }
import server/backend { User }
import ../share/accepting { Closings }
import ../share/fixing { Openings }
import ../share/park { Park }
import ./access
import ./account { Me }
import ./species
import ./species { Listed }
import ./state { State }

pub data Kit { me: Me, park: Park, openings: Openings, closings: Closings, listed: List<Listed> }

// Phones have stored it under the earlier name, and earlier pages read that.
pub Kit is Json { openings as "reopenings" }

export query kit(user: User, db: State) -> Kit {
  _ = access.ranger(user)
  Kit {
    me: Me.of(db, user),
    park: db.park,
    openings: db.openings,
    closings: db.closings,
    listed: species.by_name(db),
  }
}
