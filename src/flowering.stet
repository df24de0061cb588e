// What a tenant needs in order to flower, or what keeps it from flowering. The season, the survey,
// the letters and the report all ask here, each about its own moment.
import ./building { Tenant }
import ./species { Species }
import ./tree { Flat }

pub type Terms = never_flowers | wrong_light | shaded | costs(grains: Size)

// The terms that the flat's floor gives a species, whoever lives above.
pub fn unshaded_terms(species: Species, flat: Flat) -> Terms {
  bloom = species.bloom() else return :never_flowers
  if bloom.suits(flat.floor) { :costs(bloom.cost) } else { :wrong_light }
}

// `tenant_in` says who lives in a flat at the moment that's being judged.
pub fn terms(species: Species, flat: Flat, tenant_in: fn(Flat) -> Tenant?) -> Terms {
  unshaded = unshaded_terms(species, flat)
  if unshaded is :costs(_) and is_shaded(flat, tenant_in) { :shaded } else { unshaded }
}

// Nothing flowers beneath an overgrown neighbor.
fn is_shaded(flat: Flat, tenant_in: fn(Flat) -> Tenant?) -> Bool {
  flat.above().any(upper => tenant_in(upper) is some(tenant) and tenant.is_overgrown())
}
