// Proofs that `blur` hides an animal even from someone who knows how it works.
part of blur

// How many open water holes would be published as `reported`.
spec fn suspects(park: Park, reported: Place?, minimum: Minimum) -> Int {
  park.sites.count(site => site.is_open_hole() and blur(park, site.place, minimum) == reported)
}

// Whichever water hole a rare animal is seen at, even one that has since closed, enough open ones
// would have given the same report.
pub proof fn elimination_leaves_enough(park: Park, seen_at: Site, minimum: Minimum) {
  require park.sites.has(seen_at) and seen_at.is_hole() and park.cover(:park) >= minimum
  require minimum > 1 or not seen_at.is_closed
  claim suspects(park, blur(park, seen_at.place, minimum), minimum) >= minimum

  reported = blur(park, seen_at.place, minimum) else never
  match reported {
    :hole(_, _, _) => {}
    :area(_, _) => all_are_suspects(park, reported, reported, minimum)
    :region(_) | :park => {
      if companion(park, reported, minimum) is some(part) {
        all_are_suspects(park, part, reported, minimum)
      } else {
        prove park.cover(part_of(reported, seen_at.place)) < minimum
        prove is_stranded(park, reported, seen_at, minimum)
        too_few_have_company(park, reported, minimum)
        the_stranded_are_suspects(park, reported, minimum)
      }
    }
  }
}

proof fn all_are_suspects(park: Park, part: Place, reported: Place, minimum: Minimum) {
  require every site in park.sites {
    if site.is_open_hole() and part.contains(site.place) {
      blur(park, site.place, minimum) == reported
    }
  }

  claim suspects(park, reported, minimum) >= park.cover(part)
}

proof fn too_few_have_company(park: Park, whole: Place, minimum: Minimum) {
  require park.cover(whole) >= minimum
  claim if needs_company(park, whole, minimum) { companion(park, whole, minimum) is not none }
}

proof fn the_stranded_are_suspects(park: Park, whole: Place, minimum: Minimum) {
  require whole is :region(_) | :park and blur(park, whole, minimum) == whole
  claim suspects(park, whole, minimum) >= open_stranded(park, whole, minimum)
}

// The rest would be true of a `blur` that always gave the whole park. This says that where every
// area is large enough, nothing is widened beyond its area.
pub proof fn large_areas_are_named(park: Park, seen_at: Site, minimum: Minimum) {
  require park.sites.has(seen_at) and seen_at.is_open_hole()
  require every site in park.sites {
    if site.is_hole() { park.cover(site.place.parent()) >= minimum }
  }

  claim blur(park, seen_at.place, minimum)
    == if minimum == 1 { seen_at.place } else { seen_at.place.parent() }

  prove every site in park.sites {
    if site.is_hole() { park.cover(part_of(:park, site.place)) >= minimum }
  } by {
    region_covers_its_area(park, site.place)
  }

  prove not needs_company(park, :park, minimum)
  prove not needs_company(park, part_of(:park, seen_at.place), minimum)
}

// Elsewhere, a part that's large enough goes unnamed only if the small ones beside it have too few
// open water holes between them. Only one does, and it's the smallest.
pub proof fn borrows_sparingly(park: Park, seen_at: Site, other: Site, minimum: Minimum) {
  require park.sites.has(seen_at) and seen_at.is_open_hole()
  require park.sites.has(other) and other.is_open_hole()

  spec whole = blur(park, seen_at.place, minimum) else :park
  spec (part, other_part) = (part_of(whole, seen_at.place), part_of(whole, other.place))

  require whole is :region(_) | :park and park.cover(part) >= minimum

  claim any site in park.sites {
    site.is_hole() and is_in_small_part(park, whole, site, minimum)
  }

  claim park.sites.count(
    site => site.is_open_hole() and is_in_small_part(park, whole, site, minimum)
  ) < minimum
  claim if whole.contains(other.place)
      and other_part != part
      and park.cover(other_part) >= minimum {
    park.cover(other_part) >= park.cover(part)
      and blur(park, other.place, minimum) is some(named)
      and other_part.contains(named)
  }

  prove companion(park, whole, minimum) == part
  prove needs_company(park, whole, minimum)
  companion_is_smallest(park, whole, other, minimum)
}

spec fn is_in_small_part(park: Park, whole: Place, site: Site, minimum: Minimum) -> Bool {
  whole.contains(site.place) and park.cover(part_of(whole, site.place)) < minimum
}

proof fn companion_is_smallest(park: Park, whole: Place, site: Site, minimum: Minimum) {
  require park.sites.has(site) and site.is_open_hole()

  spec rival = park.cover(part_of(whole, site.place))
  claim if companion(park, whole, minimum) is some(part)
      and whole.contains(site.place)
      and rival >= minimum {
    park.cover(part) <= rival
  }
}

proof fn region_covers_its_area(park: Park, hole: Place) {
  claim if hole is :hole(_, _, _) {
    park.cover(part_of(:park, hole)) >= park.cover(hole.parent())
  }
}
