import server/scenarios { anonymous }
import ./account { signed_in }
import ./main { play }
import ./people { invited }
import ./search { Search }
import ./stories
import ./visitors
import ./releases

test "a warden can load the sample into an empty park, once" with scenarios {
  play(() => {
    warden = signed_in("warden")
    expect invited("Tuli").0.send(Server.sample.load()) fails e and e.kind is :forbidden
    warden.send(Server.sample.load())
    expect warden.send(Server.sample.load()) fails e
      and e.message == "The sample can only be loaded into an empty park."

    expect anonymous().send(Server.visitors.browse(Search {})).species_count == animals.size
    expect not warden.send(Server.releases.queue()).is_empty()
  })
}

test "none of the sample's stories names a place or a better-protected species" {
  var db = State {}
  _ = add_map(edit db)
  for id, animal in animals { db.species.put(id, animal.species) }
  for id, animal in animals {
    for (_, story) in animal.stories { expect stories.check_can_publish(db, id, story) succeeds }
  }
}
