// What the command couldn't check, and so names in the report for a person to look into.
import ./days { Day }
import ./decisions { Mention }
import ./services { Service }

pub type Gap =
  // These come from the accounts.
  | domain_of(Service)  // It's hosted, and is in no listed domain.
  | mailbox(address: Text, needed_by: Service)  // Mail goes to an address that isn't listed.
  | no_address(for_reminders_of: Service)  // Its reminders would go to a blank address.
  // These come from the decisions.
  | checked_long_ago(Service, Day)  // It's elsewhere, and is due for another check.
  | untied(Service)  // It's elsewhere, needs nothing, and nothing needs it.
  | unlisted(Mention)  // A drop or needs line names no listed service.

// The service whose future it leaves unknown. A name that isn't listed is about no service.
pub fn Gap.service(self) -> Service? {
  match self {
    :domain_of(service) | :mailbox(_, service) | :no_address(service) => service
    :checked_long_ago(service, _) | :untied(service) => service
    :unlisted(_) => none
  }
}

// The claims use this in place of `Gap.service`, so that a slip in one doesn't change both.
pub spec fn is_about(gap: Gap, services: Set<Service>) -> Bool {
  gap is :domain_of(it) | :mailbox(_, it) | :no_address(it) | :checked_long_ago(it, _) | :untied(it)
    and services.has(it)
}
