// The proof that knowing how `blur` works doesn't help a poacher.
part of blur

// How many open water holes would be published as `reported`.
spec fn suspects(park: Park, reported: Place?, minimum: Minimum) -> Int {
  park.sites.count(site => site.is_open_hole() and blur(park, site.place, minimum) == reported)
}

// Whichever open water hole an animal is seen at, enough of them would have given the same report.
pub proof fn elimination_leaves_enough(park: Park, seen_at: Site, minimum: Minimum) {
  require park.sites.has(seen_at) and seen_at.is_open_hole() and park.cover(:park) >= minimum
  claim suspects(park, blur(park, seen_at.place, minimum), minimum) >= minimum

  reported = blur(park, seen_at.place, minimum) else never
  match reported {
    :hole(_, _, _) => {}
    :area(_, _) => all_are_suspects(park, reported, reported, minimum)
    :region(_) | :park => {
      if companion(park, reported, minimum) is some(part) {
        all_are_suspects(park, part, reported, minimum)
      } else {
        prove park.cover(part_of(reported, seen_at.place)) < minimum
        prove stranded(park, reported, minimum) > 0
        too_few_have_company(park, reported, minimum)
        the_stranded_are_suspects(park, reported, minimum)
      }
    }
  }
}

proof fn all_are_suspects(park: Park, part: Place, reported: Place, minimum: Minimum) {
  require every site in park.sites {
    if site.is_open_hole() and part.contains(site.place) {
      blur(park, site.place, minimum) == reported
    }
  }

  claim suspects(park, reported, minimum) >= park.cover(part)
}

proof fn too_few_have_company(park: Park, whole: Place, minimum: Minimum) {
  require park.cover(whole) >= minimum
  claim if 0 < stranded(park, whole, minimum) < minimum {
    companion(park, whole, minimum) is not none
  }
}

proof fn the_stranded_are_suspects(park: Park, whole: Place, minimum: Minimum) {
  require whole is :region(_) | :park and blur(park, whole, minimum) == whole
  claim suspects(park, whole, minimum) >= stranded(park, whole, minimum)
}
