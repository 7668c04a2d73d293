// What the interview finds out about the domain's name servers, in case the DNS moves.
import ./dns { Lifetime, is_within }

pub const usual_zone_lifetime = 86_400
pub const usual_registry_lifetime = 172_800
const usual_ds_lifetime = 86_400

// A lifetime is none until it's given, so that a paste can tell a known one from the usual one.
pub data NameServers {
  old_names: List<Text> = [],
  new_names: List<Text> = [],
  // The lifetime of the zone's own NS lines, and that of the registry's.
  zone_lifetime: Lifetime? = none,
  registry_lifetime: Lifetime? = none,
  // Whether the registrar has a DS record, which makes resolvers refuse a zone with other keys.
  has_ds: Bool? = none,
  ds_lifetime: Lifetime? = none,
}

// How long a cache may go on asking the old name servers. It may have their names from either
// source.
pub fn NameServers.lifetime(self) -> Lifetime {
  claim result == max(@zone_lifetime else 86_400, @registry_lifetime else 172_800)

  max(@zone_lifetime else usual_zone_lifetime, @registry_lifetime else usual_registry_lifetime)
}

pub fn NameServers.lifetime_of_ds(self) -> Lifetime {
  claim result == (@ds_lifetime else 86_400)

  @ds_lifetime else usual_ds_lifetime
}

// Why the DNS can't be moved yet.
pub type Gap = no_old | no_new | old_and_new(Text) | under_domain(Text) | ds_unknown

// The first gap or contradiction in these answers.
pub fn NameServers.gap(self, domain: Str) -> Gap? {
  claim (result is none)
    == (not @old_names.is_empty()
      and not @new_names.is_empty()
      and @has_ds is not none
      and (every name in @old_names { not @new_names.has(name) and not is_within(name, domain) })
      and every name in @new_names { not is_within(name, domain) })

  if @old_names.is_empty() { return :no_old }
  if @new_names.is_empty() { return :no_new }
  if @old_names.first_where(it => @new_names.has(it)) is some(name) { return :old_and_new(name) }
  if (@old_names + @new_names).first_where(it => is_within(it, domain)) is some(name) {
    return :under_domain(name)
  }

  if @has_ds is none { :ds_unknown } else { none }
}
