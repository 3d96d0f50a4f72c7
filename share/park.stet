// The park's map: water holes within areas, within regions. All of this is public.
import json { Json }

pub type PlaceName = Text
  where not it.is_blank() and it.char_count() <= 60, "Enter a name of up to 60 characters."

// A place carries the ids of the places around it, so a water hole that moves keeps only its own
// id.
pub type Place =
  | park
  | region(region: Int)
  | area(region: Int, area: Int)
  | hole(region: Int, area: Int, hole: Int)

pub const whole_park_id = 0

// No two places share an id, whatever their kinds.
pub fn Place.id(self) -> Int {
  match self {
    :park => whole_park_id
    :region(id) | :area(_, id) | :hole(_, _, id) => id
  }
}

pub fn Place.kind(self) -> Str {
  match self {
    :park => "park"
    :region(_) => "region"
    :area(_, _) => "area"
    :hole(_, _, _) => "water hole"
  }
}

// The next wider place. Nothing is wider than the park, so that gives itself.
pub fn Place.parent(self) -> Place {
  match self {
    :park | :region(_) => :park
    :area(region, _) => :region(region)
    :hole(region, area, _) => :area(region, area)
  }
}

// The place with this id that would be directly inside this one.
pub fn Place.child(self, id: Int) -> Place? {
  match self {
    :park => some(:region(id))
    :region(region) => some(:area(region, id))
    :area(region, area) => some(:hole(region, area, id))
    :hole(_, _, _) => none
  }
}

pub fn Place.contains(self, inner: Place) -> Bool {
  // Every rule about narrowing rests on this function, so it's stated a second way.
  claim result == (self is :park or [inner, inner.parent(), inner.parent().parent()].has(self))

  match (self, inner) {
    (:park, _) => true
    (:region(id), :region(region) | :area(region, _) | :hole(region, _, _)) => id == region
    (:area(_, _), :hole(region, area, _)) => self == :area(region, area)
    else => self == inner
  }
}

pub fn Place.overlaps(self, other: Place) -> Bool { @contains(other) or other.contains(self) }

// This place and then each wider one, ending with the park.
pub fn Place.outward(self) -> List<Place> {
  match self {
    :park => [:park]
    :region(_) => [self, :park]
    :area(region, _) => [self, :region(region), :park]
    :hole(region, area, _) => [self, :area(region, area), :region(region), :park]
  }
}

// A place on the map. Only a water hole is ever closed.
pub data Site { key place: Place, name: PlaceName, is_closed: Bool = false }

pub fn Site.is_hole(self) -> Bool { @place is :hole(_, _, _) }
pub fn Site.is_open_hole(self) -> Bool { @is_hole() and not @is_closed }

// The park itself has no site.
pub data Park { sites: List<Site> = [] }

pub Park is Json

// How many open water holes a place covers.
pub fn Park.cover(self, place: Place) -> Size {
  @sites.count(site => site.is_open_hole() and place.contains(site.place))
}

pub fn Park.site(self, id: Int) -> Site? { @sites.first_where(site => site.place.id() == id) }

pub fn Park.place(self, id: Int) -> Place? {
  if id == whole_park_id { some(:park) } else { @site(id)?.place }
}

pub fn Park.name_of(self, place: Place) -> Text { @site(place.id())?.name else "The whole park" }

// The sites that are directly inside a place, in the order that they were listed.
pub fn Park.sites_in(self, place: Place) -> List<Site> {
  @sites.filter(site => site.place.parent() == place)
}

// Each site is listed once, inside another that's listed. One that was there twice would be counted
// twice as cover.
pub fn Park.is_well_formed(self) -> Bool {
  ids = Set.of(@sites.map(site => site.place.id()))
  ids.size == @sites.size
    and not ids.has(whole_park_id)
    and @sites.all(site => @place(site.place.parent().id()) == site.place.parent())
}
