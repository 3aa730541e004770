// The policy that the operator supplies. The defaults are close to those of the large registries.
import json { Json }
import ./calendar { Years }
import ./names { DomainName, Zone }
import ./reply { Fields }
import ./session { Feature }

// A period is at most 180 days, so that a year's renewal always covers the periods that it follows.
pub type Days = Int where 0 <= it <= 180
pub type SomeDays = Int where 1 <= it <= 180

pub type Quota = Int where 1 <= it <= 100_000
pub type Price = Int where 0 <= it <= 1_000_000

pub data Policy is Json {
  zones: List<Zone> = ["test"],
  features: List<Feature> = [:restore, :lock, :notices, :fees],
  max_years: Years = 10,          // How far from today a name may be paid for.
  new_days: Days = 5,             // How long a new name can be given up at once.
  renewal_days: Days = 30,        // How long before it expires a name is due for renewal.
  grace_days: Days = 45,          // How long an expired name can still be renewed.
  auto_renew: Bool = false,       // Whether the end of grace renews a name, instead of deleting it.
  recovery_days: SomeDays = 30,   // How long a deleted name can be restored.
  release_days: SomeDays = 5,     // How long after that it becomes available.
  transfer_days: SomeDays = 5,    // How long a sponsor has to answer, before a transfer goes ahead.
  transfer_wait_days: Days = 60,  // How long a name stays put after it's created or transferred.
  // How many names, contacts, hosts, notices and entries a registrar may have, of each.
  quota: Quota = 25_000,
  create_price: Price = 0,  // For each year.
  renew_price: Price = 0,   // For each year, however it's added, except by a transfer.
  transfer_price: Price = 0,
  restore_price: Price = 0,
}
  where max_years > 1 or renewal_days > 0 or grace_days > 0 or auto_renew,
    "max_years 1 needs renewal_days, grace_days or auto_renew, or no name could be renewed"

pub fn Policy.serves(self, name: DomainName) -> Bool {
  @zones.any(zone => Text(name).ends_with(".{zone}"))
}

pub fn Policy.price_to_create(self, years: Years) -> Size { years * @create_price }

pub fn Policy.describe_prices(self) -> Fields {
  [
    "create_price {@create_price}",
    "renew_price {@renew_price}",
    "transfer_price {@transfer_price}",
    "restore_price {@restore_price}",
  ]
}
