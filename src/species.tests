import test_tabs { css, open_tab }
import server/scenarios { anonymous }
import ./account { signed_in }
import ./main { play }
import ./people { invited }

pub const rhino = Species { name: "Black rhino", spoor: :three_toes, delay_days: 14, minimum: 3 }
pub const elephant = Species { name: "Elephant", spoor: :pad, delay_days: 0, minimum: 1 }

test "only a warden adds a species, and no two have the same name" with scenarios {
  play(() => {
    (warden, (ranger, _)) = (signed_in("warden"), invited("ndapewa"))
    expect ranger.send(Server.species.add(rhino)) fails e and e.kind is :forbidden
    expect anonymous().send(Server.species.add(rhino)) fails e and e.kind is :signed_out
    _ = warden.send(Server.species.add(rhino))
    expect warden.send(Server.species.add(Species { ..rhino, name: "black RHINO " })) fails e
      and e.message == "There's already a species with that name."
  })
}

test "a visitor reads how each species is protected" with scenarios, test_tabs {
  play(() => {
    tab = open_tab("/animals")
    expect tab.is_visible("No species have been listed yet.")

    warden = signed_in("warden")
    for species in [elephant, rhino] { _ = warden.send(Server.species.add(species)) }
    tab.reload()
    expect tab.texts(css(".species h2")) == ["Black rhino", "Elephant"]
    expect tab.texts(css(".protection li"))
      == ["Delayed 14 days", "Hidden among 3 water holes", "No delay", "Exact water hole"]
  })
}
