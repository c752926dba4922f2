// Carries newts from an existing pond into those that an option digs, before its runs start.
import ./reserve { Newts, Pond }

// Why an option can't be stocked.
pub type Obstacle = too_few_newts | too_small(site: Pond)

// Returns the position of the pond that gives the newts, which is the first of those with the most.
pub fn find_donor(ponds: [Pond]) -> Size {
  require not ponds.is_empty()
  claim result < ponds.size
  claim every pond in ponds { pond.newts <= ponds[result].newts }
  claim every earlier in 0..result { ponds[earlier].newts < ponds[result].newts }

  ponds.find_max_by(pond => pond.newts) else panic("there's at least one pond")
}

pub fn obstacle(donor: Pond, dug: [Pond], stock: Newts) -> Obstacle? {
  // Only a pond that would go below empty, or above full, stands in the way.
  claim (result is none)
    == (donor.newts - stock * dug.size >= 0 and every site in dug { stock <= site.capacity })

  if stock * dug.size > donor.newts { return :too_few_newts }
  :too_small(try dug.first_where(site => site.capacity < stock))
}

// Returns the existing ponds and then the new ones, as each run finds them.
pub fn starting_ponds(ponds: [Pond], dug: [Pond], stock: Newts) -> List<Pond> {
  require not ponds.is_empty() and obstacle(ponds[find_donor(ponds)], dug, stock) is none
  claim result.size == ponds.size + dug.size
  claim every at, site in dug {
    identical(result[ponds.size + at], Pond { ..site, newts: stock })
  }

  claim every at, pond in ponds {
    given = if at == find_donor(ponds) { stock * dug.size } else { 0 }
    identical(result[at], Pond { ..pond, newts: pond.newts - given })
  }

  // No option gets ahead by starting with more newts, and digging nothing changes nothing.
  claim result.sum(pond => pond.newts) == ponds.sum(pond => pond.newts)
  claim if dug.is_empty() { identical(result, ponds) }

  donor = find_donor(ponds)
  var stocked = copy ponds
  for site in dug {
    stocked[donor].newts -= stock
    stocked.push(Pond { ..site, newts: stock })
  }

  stocked
}
